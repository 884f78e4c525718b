// One page of the book.
import locale
import ../../src/book { Story }
import ./margin_notes { MarginNotes }
import ./photo { Photo }

pub view StoryPage(story: Story, can_write: Bool = false, shows_photo: Bool = true) {
  live chapter = story.chapter

  <article class="page">
    <hgroup>
      if @chapter.year is some(year) {
        <p class="eyebrow">
          "{year}" if @chapter.age is some(age) { " · {age_text(age)}" }
        </p>
      }
      <h2>{@chapter.title}</h2>
    </hgroup>
    if shows_photo and @chapter.photo_id is some(id) {
      <Photo
        number={@chapter.number}
        photo_id={id}
        class="print"
        alt="A photo for “{@chapter.title}”"
      />
    }
    <div class="prose">
      for i, paragraph in story.text.lines() key i {
        if not paragraph.is_blank() { <p>{paragraph}</p> }
      }
    </div>
    <div class="stack afterword">
      <p class="eyebrow">
        if @chapter.is_solved_by_team { "The riddle that opened it" } else { "Its riddle" }
      </p>
      <p class="question">{story.question}</p>
      <ol class="clues">
        for clue in story.clues key clue.holder.id {
          <li><small>"{clue.holder.name}'s clue"</small>{clue.text}</li>
        }
      </ol>
      <p>"The answer: " <strong>{story.answer}</strong></p>
      <p class="muted">"{credit(story)} on {locale.moment_date(@chapter.solved_at, :long)}."</p>
    </div>
    <MarginNotes number={@chapter.number} notes={story.notes} can_write={can_write}/>
  </article>
}

fn credit(story: Story) -> Text {
  if not story.chapter.is_solved_by_team { return "Opened by the organizers" }
  "Solved by {locale.list(story.clues.map(clue => clue.holder.name))}"
}

pub fn age_text(age: Int) -> Text {
  if age == 0 { "newborn" } else { "age {age}" }
}
