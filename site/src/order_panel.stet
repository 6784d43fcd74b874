// A rehearsal's running order, round by round.
import icons { Icon }
import time { Date }
import ../../src/board { Board }
import ../../src/orders
import ../../src/running_order { RunningOrder, ShownSlot }
import ../../src/trio_cards { Card }
import ./move_dialog { MoveDialog }
import ./plan_dialog { PlanDialog }
import ./slot_card { SlotCard }

pub view OrderPanel(board: Board, on.sing: Card) {
  live rehearsal = board.rehearsal
  var is_planning = false

  <div class="order">
    if @rehearsal.is_canceled {
      <p class="empty">"This rehearsal has been canceled, so it has no running order."</p>
    } else {
      <header>
        if board.order is some(order) {
          <LeftOut order={order}/>
        } else {
          <p class="muted">"No running order has been planned for this rehearsal."</p>
        }
        if @rehearsal.timing is not :past {
          <button class.primary={board.order is none} on.click={@is_planning = true}>
            <Icon name={icons.list_ordered}/>
            if board.order is none { "Plan the evening" } else { "Plan again" }
          </button>
        }
      </header>
      if board.order is some(order) {
        if @rehearsal.timing is not :past { <RepairNotice day={@rehearsal.day} order={order}/> }
        <RoundList
          day={@rehearsal.day}
          order={order}
          can_move={@rehearsal.timing is not :past}
          can_sing={@rehearsal.timing is not :upcoming}
          on.sing={on.sing(card_in(board, value))}
        />
      }
    }
  </div>
  if @is_planning {
    <PlanDialog day={@rehearsal.day} saved={board.order} on.close={@is_planning = false}/>
  }
}

// A waiting slot's trio card, with the slot's supporters in place of those that it suggests.
fn card_in(board: Board, slot: ShownSlot) -> Card {
  card = board.cards.ready.first_where(it => it.part == slot.part)
    else panic("a waiting slot is a sound trio, so its part has a card")
  Card { ..card, suggested: slot.singers }
}

view LeftOut(order: RunningOrder) {
  if order.left_out.is_empty() {
    <p class="left-out all-supported"><Icon name={icons.circle_check}/>"Nobody is left out."</p>
  } else {
    <p class="left-out">
      <strong class="lacking">"Left out: "</strong>
      for i, learner in order.left_out key learner.person.id {
        if i > 0 { ", " }

        // Two names that run from right to left would otherwise change places around the mark.
        <bdi>{learner.person.label}</bdi>
        if learner.lacks_support { " " <small class="lacking">"(lacking support)"</small> }
      }
    </p>
  }
}

view RepairNotice(day: Date, order: RunningOrder) {
  broken = order.slots.count(it => it.status is :broken(_))

  if broken > 0 {
    <p class="repair">
      "{broken.with_noun("slot is", "slots are")} broken."
      <button class="primary" on.click={await Server.orders.repair(day)}>
        <Icon name={icons.wrench}/>"Repair"
      </button>
    </p>
  }
}

view RoundList(day: Date, order: RunningOrder, can_move: Bool, can_sing: Bool, on.sing: ShownSlot) {
  var moving: ShownSlot? = none
  last_round = order.slots.last()?.round else 0

  if last_round == 0 { <p class="empty">"This running order has no slots."</p> }
  for round in 1..=last_round {
    <div class="round">
      <h2>
        "Round {round} "
        if order.next_round == round { <span class="badge timing next">"Next"</span> }
      </h2>
      <div class="trio-cards">
        for room in 1..=order.rooms {
          if order.slots.first_where(it => it.round == round and it.room == room) is some(slot) {
            <SlotCard
              slot={slot}
              can_move={can_move}
              can_sing={can_sing}
              on.move={@moving = slot}
              on.sing={on.sing(slot)}
            />
          } else {
            <p class="empty-room">"Room {room} is empty"</p>
          }
        }
      </div>
    </div>
  }
  if @moving is some(slot) {
    <MoveDialog day={day} order={order} pressed={slot} on.close={@moving = none}/>
  }
}
