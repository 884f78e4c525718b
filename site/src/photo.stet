// A story's photo, and the organizers' control for it.
import icons { Icon }
import json
import uploads
import widgets/dialog
import ../../src/photos { Choice }

// The id is in the address so that a new photo is fetched at once.
pub view Photo(number: Int, photo_id: Str, ...img) {
  <img src="/photos/{number}?id={photo_id}" data-photo={photo_id} .../>
}

pub view PhotoPicker(number: Int, photo_id: Text?) {
  live group = "{number}"

  <uploads.DropZone class="stack" on.files={upload(number, value)}>
    if photo_id is some(id) {
      <Photo number={number} photo_id={id} class="print" alt="The story's photo"/>
    }
    <div class="row">
      <uploads.FileButton accept="image/*" multiple={false} on.files={upload(number, value)}>
        <Icon name={icons.image}/>
        if photo_id is none { "Add a photo" } else { "Replace the photo" }
      </uploads.FileButton>
      if photo_id is some(id) {
        <button class="ghost" on.click={remove(number, id)}>"Remove the photo"</button>
      }
    </div>
    <p class="muted">"Any place and date saved in a photo go to the family too."</p>
    <uploads.UploadList group={@group}/>
  </uploads.DropZone>
}

const choice_key = "last photo choice"

var last_choice: Choice? = none

// It's stored too, since a photo that has been sent can outlast a reload. A duplicated tab starts
// with a copy of what's stored, and the clock keeps the two in order.
fn next_choice() -> Choice {
  last = @last_choice
    else json.try_decode<Choice>(Storage.get(:session, choice_key) else "")
    else Choice { tab_id: Random.below(1 << 50), order: 0 }
  next = Choice { ..last, order: max(last.order + 1, Clock.now().ms()) }
  @last_choice = next
  _ = Storage.set(:session, choice_key, json.encode(next))
  next
}

action upload(number: Int, files: List<File>) {
  overlap if running

  file = files.first() else return
  choice = next_choice()
  _ = await uploads.send(
    file,
    () => await Server.photos.add(number, file, choice: choice),
    group: "{number}",
  )
}

action remove(number: Int, photo_id: Text) {
  skip if running

  if await dialog.confirm("Remove this photo?", accept: "Remove it", is_destructive: true) {
    await Server.photos.remove(number, photo_id)
  }
}
