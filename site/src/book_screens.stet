// The keepsake book: its contents, one story, and all of it for printing.
import icons { Icon }
import ../../src/book { Chapter }
import ../../src/party { Party }
import ./layout { Shell }
import ./photo { Photo }
import ./print_button { PrintButton, book_printing }
import ./story_page { StoryPage, age_text }

view ContentsScreen() at "/book" in Shell {
  live chapters = await Server.book.contents()
  live details = await Server.party.details()

  <title>{book_title(@details)}</title>
  <header>
    <hgroup>
      <h1>{book_title(@details)}</h1>
      <p>
        "{@chapters.size.with_noun("story", "stories")} so far, in the order that she lived them."
      </p>
    </hgroup>
    if not @chapters.is_empty() {
      <a class="button" href="/book/all"><Icon name={icons.book_open}/>"Read or print it all"</a>
    }
  </header>
  if @chapters.is_empty() {
    <p class="empty">
      "The pages are still blank. Each riddle that a team solves opens one of her stories here."
    </p>
  }
  <ol class="timeline">
    for chapter in @chapters {
      <li>
        <div class="when">
          if chapter.year is some(year) { <strong>"{year}"</strong> } else { <small>"Once"</small> }
          if chapter.age is some(age) { <small>{age_text(age)}</small> }
        </div>
        <ChapterCard chapter={chapter}/>
      </li>
    }
  </ol>
}

pub view ChapterCard(chapter: Chapter) {
  <a class="card chapter" href="/book/{chapter.number}" aria-label={chapter.title}>
    <div>
      <h3>{chapter.title}</h3>
      <p class="muted">{chapter.opening}</p>
    </div>
    if chapter.photo_id is some(id) {
      <Photo number={chapter.number} photo_id={id} class="thumbnail" alt="" loading="lazy"/>
    }
  </a>
}

view StoryScreen(number: Int) at "/book/{number}" in Shell {
  live story = await Server.book.story(number)
  live chapters = await Server.book.contents()
  live position = @chapters.find_where(chapter => chapter.number == number) else 0

  <title>{@story.chapter.title}</title>
  <StoryPage story={@story} can_write={true}/>
  <nav class="row page-turns" aria-label="Other stories">
    if @chapters.get(@position - 1) is some(earlier) {
      <a href="/book/{earlier.number}" rel="prev">"← {earlier.title}"</a>
    }
    if @chapters.get(@position + 1) is some(later) {
      <a class="end" href="/book/{later.number}" rel="next">"{later.title} →"</a>
    }
  </nav>
}

view WholeBookScreen() at "/book/all" in Shell {
  live stories = await Server.book.whole()
  live details = await Server.party.details()
  live printing = book_printing(@stories.map(story => story.chapter))

  <title>{book_title(@details)}</title>
  <div class="cover">
    <Icon name={icons.cake}/>
    <h1>{book_title(@details)}</h1>
    <p>
      "{@stories.size.with_noun("story", "stories")} for her hundredth birthday, pieced together by her family"
    </p>
    <PrintButton printing={@printing}/>
  </div>
  for story in @stories key story.chapter.number {
    is_left_out = story.chapter.photo_id is some(id) and @printing.left_out_ids.has(id)
    <StoryPage story={story} shows_photo={not is_left_out}/>
  }
}

fn book_title(details: Party?) -> Text {
  if details is some(Party { honoree, .. }) { "The Book of {honoree}" } else { "The keepsake book" }
}
