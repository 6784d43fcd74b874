// The first screen. A teacher's is the board of today's rehearsal, or else of the next one.
import time
import ../../src/account
import ../../src/board
import ../../src/my_parts
import ../../src/my_rehearsals
import ../../src/my_slots
import ../../src/turns
import ./board_screen { BoardView }
import ./layout { Shell }
import ./singer_home { SingerHome }

view HomeScreen() at "/" in Shell {
  live me = await Server.account.me()
  live my_days = await Server.my_rehearsals.list()
  live slots = await Server.my_slots.list()
  live my_songs = await Server.my_parts.list()
  live my_turns = await Server.turns.mine()

  if not @me.is_teacher {
    <SingerHome
      name={@me.name}
      rehearsals={@my_days}
      slots={@slots}
      songs={@my_songs}
      turns={@my_turns}
    />
  } else if @my_days.first_where(it => not it.info.is_canceled) is some(next) {
    <NextBoard key={next.info.day} day={next.info.day}/>
  } else {
    <FirstSteps/>
  }
}

view NextBoard(day: time.Date) {
  live loaded = Server.board.on_day(day)

  if @loaded is some(board) { <BoardView board={board}/> }
}

view FirstSteps() {
  <header>
    <hgroup>
      <h1>"No rehearsal is coming up"</h1>
      <p>
        "Once there is one, this screen has a trio for each learner, and shows who lacks support."
      </p>
    </hgroup>
  </header>
  <ol class="first-steps">
    <Step href="/songs" title="Add your songs">"Each has a top, a middle and a bass."</Step>
    <Step href="/singers" title="Invite your singers">
      "Then mark who is already steady in each voice."
    </Step>
    <Step href="/rehearsals" title="Schedule a rehearsal">
      "Singers say whether they're coming, and what they want to learn."
    </Step>
  </ol>
}

view Step(href: Href, title: Str, children: view()) {
  <li class="card">
    <h2><a href={href}>{title}</a></h2>
    <p class="muted">children()</p>
  </li>
}
