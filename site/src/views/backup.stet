// Saves the recipes and the ingredient table to a file, and brings them back from one.
import browser
import json
import uploads
import widgets/dialog
import ../rules/kitchen { Kitchen }
import ../store

pub view Backup() {
  <footer class="backup screen-only">
    <span>"Your recipes and your table are kept only in this browser."</span>
    <button class="link" on.click={download()}>"Download a backup"</button>
    <uploads.FileButton
      class="link"
      accept=".json"
      multiple={false}
      on.files={for file in value { restore(file) }}
    >
      "Restore a backup"
    </uploads.FileButton>
  </footer>
}

fn download() {
  Files.download(File([json.encode(store.everything())], "my-recipes.json"))
}

action restore(file: File) {
  skip if running

  text = await Files.read_text(file) else ""
  backup = Kitchen.from_backup(text)
    else return store.refuse("That file isn't a backup that this page can read.")
  detail = "The backup has {backup.recipes.size.with_noun("recipe", "recipes")}."
  if await dialog.confirm(
    "Replace all your recipes and your table?",
    detail: detail,
    accept: "Replace",
    is_destructive: true,
  ) {
    store.replace_everything(backup)
  }
}
