// The learners who are coming and have no trio, with whom the teacher might call.
import icons { Icon }
import ../../src/trio_cards { Gap, Shortage }

pub view ShortageList(shortages: List<Shortage>) {
  <aside class="shortages" aria-label="Lacking support">
    <h2>"Lacking support"</h2>
    if shortages.is_empty() {
      <p class="all-supported">
        <Icon name={icons.circle_check}/>"Every learner who is coming has a trio."
      </p>
    }
    for shortage in shortages
        key "{shortage.song.id} {shortage.learner.id} {shortage.part.voice.name}" {
      <ShortageCard shortage={shortage}/>
    }
  </aside>
}

view ShortageCard(shortage: Shortage) {
  <article class="shortage">
    <h3>{shortage.learner.label}</h3>
    <p>
      "{shortage.part.voice.label} in "
      <a href="/songs/{shortage.song.id}">{shortage.song.label}</a>
    </p>
    <p class="lacking">{what_is_lacking(shortage)}</p>
    for gap in shortage.gaps { <p class="muted">{who_could_help(gap)}</p> }
  </article>
}

fn what_is_lacking(shortage: Shortage) -> Text {
  voices = shortage.gaps.map(gap => Text(gap.voice.name))
  if shortage.only_supporter is some(person) {
    "{person.label} can't sing both {voices.join(" and ")}"
  } else {
    "Needs a steady {voices.join(" and a steady ")}"
  }
}

fn who_could_help(gap: Gap) -> Text {
  if gap.absent.is_empty() {
    return "Nobody else is steady in the {gap.voice.name} voice."
  }

  names = gap.absent.map(it => "{it.person.label} ({it.attendance.label.lower_ascii()})")
  "{gap.voice.label}: ask {names.join(" or ")}."
}
