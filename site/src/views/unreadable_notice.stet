// Offers the cook saved text that couldn't be read, until they dismiss it.
import browser
import widgets/dialog
import ../store

pub view UnreadableNotice() {
  if store.has_unreadable_text {
    <div class="alert warning unreadable screen-only">
      <p role="alert">
        "Recipes that this browser saved earlier couldn't be read. Their text has been kept, in case it's your only copy."
      </p>
      <div class="row">
        <button class="small" on.click={download()}>"Download it"</button>
        <button class="small" on.click={ask_to_dismiss()}>"Dismiss"</button>
      </div>
    </div>
  }
}

fn download() {
  text = store.unreadable_text() else return
  Files.download(File([text], "unreadable-recipes.json"))
}

action ask_to_dismiss() {
  skip if running

  text = store.unreadable_text() else return
  if await dialog.confirm(
    "Dismiss this notice?",
    detail: "All the text that couldn't be read will be deleted from this browser, so download it first if you may need it.",
    accept: "Dismiss it",
    is_destructive: true,
  ) {
    store.dismiss_unreadable(text)
  }
}
