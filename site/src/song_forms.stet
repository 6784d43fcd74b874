// The dialogs in which a teacher adds a song and edits one.
import editing { Draft }
import widgets/dialog
import ../../src/songs { SongDetails, SongPage }
import ./layout { Field }

const regions: [Str] = [
  "Abkhazia", "Adjara", "Guria", "Imereti", "Kakheti", "Kartli", "Khevsureti", "Lechkhumi",
  "Meskheti", "Pshavi", "Racha", "Samegrelo", "Svaneti", "Tusheti",
]

pub view NewSongDialog(on.close) {
  var draft = Draft<SongDetails>.blank()

  <dialog.AlertDialog aria-label="Add a song" on.close={on.close()}>
    <h2>"Add a song"</h2>
    <form
      edits={edit @draft}
      key={1}
      on.submit={
        _ = await Server.songs.add(form)
        on.close()
      }
    >
      <SongFields song={edit @draft}/>
      <footer>
        <button type="button" on.click={on.close()}>"Cancel"</button>
        <button class="primary">"Add song"</button>
      </footer>
    </form>
  </dialog.AlertDialog>
}

pub view EditSongDialog(song: SongPage, on.close) {
  var draft = Draft.of(song.details)

  <dialog.AlertDialog aria-label="Edit this song" on.close={on.close()}>
    <h2>"Edit this song"</h2>
    <form
      edits={edit @draft}
      key={song.id}
      on.submit={
        await Server.songs.update(song.id, form)
        on.close()
      }
    >
      <SongFields song={edit @draft}/>
      <footer>
        <button type="button" on.click={on.close()}>"Cancel"</button>
        <button class="primary">"Save"</button>
      </footer>
    </form>
  </dialog.AlertDialog>
}

view SongFields(edit song: Draft<SongDetails>) {
  <Field label="Title" value={edit @song.title} required autofocus autocomplete="off"/>
  <div class="field-pair">
    <Field
      label="Title in Georgian"
      value={edit @song.georgian_title}
      lang="ka"
      autocomplete="off"
    />
    <Field label="Region" value={edit @song.region} list="regions" autocomplete="off"/>
  </div>
  <datalist id="regions">
    for region in regions { <option value={region}></option> }
  </datalist>
  <Field
    label="Link to a recording"
    value={edit @song.recording}
    inputmode="url"
    autocomplete="off"
  />
  <div>
    <label>"Words and notes" <textarea rows="4" value={edit @song.notes}></textarea></label>
  </div>
}
