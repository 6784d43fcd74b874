// The dialogs in which a teacher schedules a rehearsal, edits one and removes one.
import editing { Draft }
import locale
import text_search
import time
import widgets/combobox
import widgets/dialog
import ../../src/rehearsals { RehearsalDetails, RehearsalInfo, Zones }
import ./layout { Field }
import ./rehearsal_parts { day_name, other_zone }

// `usual` is another rehearsal's details, whose time and place are offered again. What's offered is
// kept in vars, so that it doesn't follow what another teacher does while the form is open.
pub view ScheduleDialog(usual: RehearsalDetails?, zones: Zones, on.close) {
  var offered = zones.last else locale.zone_name() else "UTC"
  var today = locale.local_date(Clock.now(), @offered)
  var starts = usual?.starts else evening
  var place = usual?.place else ""

  <dialog.AlertDialog aria-label="Schedule a rehearsal" on.close={on.close()}>
    <h2>"Schedule a rehearsal"</h2>
    <form
      on.submit={
        // allow(unchecked-edit): It only suggests the usual time and place, and replaces nothing.
        await Server.rehearsals.schedule(form)
        on.close()
      }
    >
      <div class="field-pair">
        <Field label="Day" name="day" type="date" value={@today} required autofocus/>
        <Field label="Starts at" name="starts" type="time" value="{@starts}" required/>
      </div>
      <ZoneField offered={@offered} listed={zones.listed}/>
      <Field label="Place" name="place" value={@place} autocomplete="off"/>
      <Field label="Note for the singers" name="note" autocomplete="off"/>
      <label>
        "Repeat"
        <select name="weeks">
          <option value="1">"Just this once"</option>
          for weeks in [2, 4, 8, 12, 26] {
            <option value="{weeks}">"Weekly, {weeks} times"</option>
          }
        </select>
      </label>
      <footer>
        <button type="button" on.click={on.close()}>"Cancel"</button>
        <button class="primary">"Schedule"</button>
      </footer>
    </form>
  </dialog.AlertDialog>
}

view ZoneField(offered: Text, listed: List<Text>) {
  var typed = ""
  live matches = listed.filter(zone => text_search.contains(zone, @typed.trim().replace(" ", "_")))

  <div>
    <label>
      "Time zone"
      <combobox.SearchableSelect
        name="zone"
        class="zone"
        placeholder="Type a city"
        initial={zone_option(offered)}
        options={@matches.map(zone => zone_option(zone))}
        no_options="No such zone. Try a large city near the class."
        on.search={@typed = value}
        required
      />
    </label>
  </div>
}

fn zone_option(zone: Str) -> combobox.Option { combobox.Option { value: zone, label: zone } }

const evening = time.TimeOfDay { hour: 19, minute: 0, second: 0, ms: 0 }

pub view EditRehearsalDialog(rehearsal: RehearsalInfo, on.close) {
  var draft = Draft.of(rehearsal.details)

  <dialog.AlertDialog aria-label="Edit this rehearsal" on.close={on.close()}>
    <h2>{day_name(rehearsal.day)}</h2>
    <form
      edits={edit @draft}
      key={rehearsal.day}
      on.submit={
        await Server.rehearsals.update(rehearsal.day, form)
        on.close()
      }
    >
      <Field label="Starts at" type="time" value={edit @draft.starts} required/>
      if other_zone(rehearsal) is some(zone) { <p class="muted">"That's the time in {zone}."</p> }
      <Field label="Place" value={edit @draft.place} autocomplete="off"/>
      <Field label="Note for the singers" value={edit @draft.note} autocomplete="off"/>
      <p class="muted">"To move it to another day, cancel it and schedule a new one."</p>
      <footer>
        <button type="button" on.click={on.close()}>"Cancel"</button>
        <button class="primary">"Save"</button>
      </footer>
    </form>
  </dialog.AlertDialog>
}

pub action remove(day: time.Date) {
  skip if running

  question = "Remove the rehearsal on {day_name(day)}?"
  detail = "Everyone's answers and any running order go too, and the singers will no longer see that it was canceled. This can't be undone."
  if await dialog.confirm(
    question,
    detail,
    accept: "Remove",
    decline: "Keep it",
    is_destructive: true,
  ) {
    await Server.rehearsals.remove(day)
  }
}
