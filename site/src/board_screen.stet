// The teacher's view of one rehearsal.
import time { Date }
import widgets/tabs
import ../../src/board { Board }
import ../../src/trio_cards { Card }
import ./cards_panel { CardsPanel }
import ./layout { Shell }
import ./order_panel { OrderPanel }
import ./rehearsal_parts { DayTile, TimingBadge, day_name, time_and_place }
import ./roll_panel { RollPanel }
import ./turn_dialog { TurnDialog }
import ./turn_parts { TurnList }

view BoardScreen(day: Date) at "/rehearsals/{day}" in Shell {
  live board = await Server.board.on_day(day)

  <title>{day_name(day)}</title>
  <BoardView board={@board}/>
}

table Section | label: Str {
  trios       | "Trios"
  order       | "Running order"
  roll        | "Who's coming"
  turns       | "Turns"
}

pub view BoardView(board: Board) {
  live rehearsal = board.rehearsal
  var section = if board.rehearsal.timing is :past { Section.turns } else { Section.trios }
  var singing: Card? = none

  <header class="board-header">
    <DayTile day={@rehearsal.day}/>
    <hgroup>
      <h1>"{day_name(@rehearsal.day)} " <TimingBadge rehearsal={@rehearsal}/></h1>
      <p>{time_and_place(@rehearsal)}</p>
    </hgroup>
  </header>
  <Figures board={board}/>
  <tabs.Tabs
    id="board"
    aria-label="This rehearsal"
    items={Section.all}
    selected={@section}
    on.select={@section = value}
  >
    view label(tab) { {tab.label} }
  </tabs.Tabs>
  <tabs.Panel id="board">
    match @section {
      :trios => <CardsPanel board={board} on.sing={@singing = value}/>
      :order => <OrderPanel board={board} on.sing={@singing = value}/>
      :roll => <RollPanel day={@rehearsal.day} roll={board.roll}/>
      :turns => <TurnList
        turns={board.turns}
        is_teacher={true}
        empty="No turns have been sung at this rehearsal."
      />
    }
    if @singing is some(card) {
      <TurnDialog day={@rehearsal.day} card={card} roll={board.roll} on.close={@singing = none}/>
    }
  </tabs.Panel>
}

view Figures(board: Board) {
  is_over = board.rehearsal.timing is :past
  coming = board.roll.count(entry => entry.attendance is :coming)
  lacking = board.cards.shortages.size
  held = board.turns.count(turn => turn.outcome is :held)

  <dl class="stats">
    <div>
      <dt>
        if is_over { "Came" } else { "Coming" }
      </dt>
      <dd>"{coming} of {board.roll.size}"</dd>
    </div>
    if not is_over {
      <div><dt>"Trios ready"</dt><dd>"{board.cards.ready.size}"</dd></div>
      <div><dt>"Lacking support"</dt><dd class.lacking={lacking > 0}>"{lacking}"</dd></div>
    }
    if board.rehearsal.timing is not :upcoming {
      <div><dt>"Turns held"</dt><dd>"{held} of {board.turns.size}"</dd></div>
    }
  </dl>
}
