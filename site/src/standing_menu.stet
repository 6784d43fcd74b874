// The menu with which a teacher sets a singer's standing in one part.
import calls
import widgets/menus
import ../../share/voices { Part, Standing }
import ../../src/standings { Mark }
import ./voice_parts { StandingBadge }

// `name` says which part this is, for someone who can't see its row and column.
pub view StandingMenu(part: Part, standing: Standing, name: Str) {
  live decision = calls.deciding_on(Mark { part, standing })

  <menus.Menu class="ghost small standing-menu" aria-label="{name}: {standing.label}">
    view label() { <StandingBadge standing={standing}/> }
    for choice in Standing.all {
      <menus.RadioItem
        checked={choice == standing}
        on.click={await Server.standings.set(@decision.seen, choice)}
      >
        {choice.label}
      </menus.RadioItem>
    }
  </menus.Menu>
}
