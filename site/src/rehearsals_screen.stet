// The rehearsals that are coming up.
import icons { Icon }
import widgets/menus
import ../../src/access { OwnSlot }
import ../../src/account
import ../../src/my_rehearsals { MyRehearsal }
import ../../src/my_slots
import ../../src/rehearsals { RehearsalInfo, Zones }
import ./earlier_rehearsals { EarlierRehearsals }
import ./layout { Shell }
import ./my_answer { MyAnswer }
import ./my_slot_list { MySlotList }
import ./rehearsal_forms { EditRehearsalDialog, ScheduleDialog }
import ./rehearsal_parts { DayTile, TimingBadge, day_name, time_and_place }

view RehearsalsScreen() at "/rehearsals" in Shell {
  live me = await Server.account.me()
  live coming_up = await Server.my_rehearsals.list()
  live slots = await Server.my_slots.list()

  // This is fetched as the form opens, so that another teacher can't change its zone meanwhile.
  var scheduling: Zones? = none

  <title>"Rehearsals"</title>
  <header>
    <h1>"Rehearsals"</h1>
    if @me.is_teacher {
      <button class="primary" on.click={@scheduling = await Server.rehearsals.zones()}>
        <Icon name={icons.plus}/>"Schedule a rehearsal"
      </button>
    }
  </header>
  if @coming_up.is_empty() { <p class="empty">"No rehearsal is coming up."</p> }
  <ul class="list rehearsals">
    for mine in @coming_up key mine.info.day {
      <RehearsalRow mine={mine} slots={@slots} is_teacher={@me.is_teacher}/>
    }
  </ul>
  if @me.is_teacher { <EarlierRehearsals/> }
  if @scheduling is some(zones) {
    <ScheduleDialog
      usual={@coming_up.last()?.info.details}
      zones={zones}
      on.close={@scheduling = none}
    />
  }
}

view RehearsalRow(mine: MyRehearsal, slots: List<OwnSlot>, is_teacher: Bool) {
  rehearsal = mine.info

  <li class.canceled={rehearsal.is_canceled}>
    <DayTile day={rehearsal.day}/>
    <div class="rehearsal-words">
      <h3>
        if is_teacher {
          <a href="/rehearsals/{rehearsal.day}">{day_name(rehearsal.day)}</a>
        } else {
          {day_name(rehearsal.day)}
        }
        " "
        <TimingBadge rehearsal={rehearsal}/>
      </h3>
      <p class="muted">{time_and_place(rehearsal)}</p>
      if not rehearsal.details.note.is_blank() { <p>{rehearsal.details.note}</p> }
    </div>
    if not rehearsal.is_canceled { <MyAnswer rehearsal={mine}/> }
    if is_teacher { <RehearsalMenu rehearsal={rehearsal}/> }
    <MySlotList day={rehearsal.day} slots={slots}/>
  </li>
}

view RehearsalMenu(rehearsal: RehearsalInfo) {
  live day = rehearsal.day
  var is_editing = false

  <menus.Menu class="ghost icon" aria-label="Change {day_name(@day)}">
    view label() { <Icon name={icons.ellipsis}/> }
    <menus.MenuItem on.click={@is_editing = true}>"Edit"</menus.MenuItem>
    <menus.MenuItem
      on.click={await Server.rehearsals.set_canceled(@day, not rehearsal.is_canceled)}
    >
      if rehearsal.is_canceled { "Put it back on" } else { "Cancel it" }
    </menus.MenuItem>
    if rehearsal.is_canceled {
      <menus.MenuItem on.click={rehearsal_forms.remove(@day)}>
        "Remove it from the list"
      </menus.MenuItem>
    }
  </menus.Menu>
  if @is_editing {
    <EditRehearsalDialog rehearsal={rehearsal} on.close={@is_editing = false}/>
  }
}
