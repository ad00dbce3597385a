// A made-up week in Lagos. All of it follows from the seed, so every strategy faces the same week.
import random { Rng }
import ../rules/clock { day_length, days_in_week, hour }
import ../rules/update { Stage, Update, are_in_order, may_precede }
import ./routine { Diary, Routine }

pub const opening_time = 7 * hour
pub const last_order_time = 17 * hour

// Even the slowest order has been delivered by now.
pub const closing_time = 22 * hour

const first_order_number = 1001

const names: List<Text> = [
  "Adaeze", "Tunde", "Halima", "Emeka", "Bisi", "Musa", "Ngozi", "Femi", "Zainab", "Chidi",
  "Yetunde", "Efe", "Amina", "Segun", "Ifeoma", "Sani", "Kemi", "Obinna", "Hauwa", "Dayo",
  "Nneka", "Bala", "Funke", "Osas", "Uche", "Aisha", "Kunle", "Ebere", "Garba", "Tolu", "Amaka",
  "Idris", "Sade", "Ikenna", "Ene", "Bayo", "Chioma", "Yusuf", "Ronke", "Nonso", "Fatima", "Wale",
  "Imaobong", "Tari", "Lola", "Kelechi", "Jamila", "Akpan",
]

const areas: List<Text> = [
  "Yaba", "Surulere", "Ikeja", "Mushin", "Lekki", "Ikorodu", "Festac", "Agege", "Oshodi", "Ajah",
]

// Most customers are offline for most of the day.
const routine_mix: List<Routine> = [
  :rationer, :trader, :commuter, :always_on, :rationer, :office, :trader, :night_owl, :commuter,
  :rationer, :always_on,
]

pub table Carrier | label: Str {
  mtn             | "MTN"
  airtel          | "Airtel"
  glo             | "Glo"
  nine_mobile     | "9mobile"
}

pub data Customer {
  key phone: Size,
  name: Text,
  area: Text,
  carrier: Carrier,
  routine: Routine,
  diary: Diary,
}

// A customer's `phone` is their place in `customers`. The updates are in order of time, and
// `loss_rate` is the share of messages and receipts that vanish on the way.
pub data City { seed: Int, customers: List<Customer>, updates: List<Update>, loss_rate: F64 = 0.04 }

// A week starts in minute 0, and takes in a minute's news as it moves on to that minute. So it
// could miss an update that's out of order, and would never queue one that's dated minute 0.
pub spec fn City.is_playable(self) -> Bool {
  are_in_order(@updates) and every update in @updates { update.created_at > 0 }
}

pub fn City.new(seed: Int) -> City {
  claim result.is_playable()

  var rng = random.new(seed)
  customers = List.filled_by(names.size, phone => new_customer(phone, edit rng))
  var updates = List<Update>()
  for index, (placed_at, phone) in placings(edit rng) {
    invariant every update in updates { update.order < first_order_number + index }
    invariant every later in 0..updates.size {
      every earlier in 0..later { may_precede(updates[earlier], updates[later]) }
    }

    updates.append(updates_of(first_order_number + index, phone, placed_at, edit rng))
  }

  updates.sort_by(update => update.created_at)
  City { seed, customers, updates }
}

fn new_customer(phone: Size, edit rng: Rng) -> Customer {
  routine = routine_mix[phone % routine_mix.size]
  Customer {
    phone,
    name: names[phone],
    area: areas[rng.below(areas.size)],
    carrier: Carrier.all[phone * Carrier.all.size / names.size],
    routine,
    diary: Diary(routine, edit rng),
  }
}

// Returns when each order is placed, and from which phone, earliest first.
fn placings(edit rng: Rng) -> List<(Int, Size)> {
  claim every placing in result { placing.0 >= opening_time }

  var placed = List<(Int, Size)>()
  for day in 0..days_in_week {
    for phone in 0..names.size {
      for _ in 0..rng.between(1, 3) {
        placed.push((day * day_length + rng.between(opening_time, last_order_time), phone))
      }
    }
  }

  placed.sorted()
}

fn updates_of(order: Size, phone: Size, placed_at: Int, edit rng: Rng) -> List<Update> {
  claim are_in_order(result)
    and every update in result { update.order == order and update.created_at >= placed_at }

  var updates = List<Update>(), created_at = placed_at
  for stage in Stage.all {
    (least, most) = minutes_to_reach(stage)
    created_at += rng.between(least, most)
    updates.push(Update { order, phone, stage, created_at })
  }

  updates
}

table minutes_to_reach(stage: Stage) -> (Int, Int) {
  :accepted   => (0, 0)
  :packed     => (20, 70)
  :on_the_way => (25, 90)
  :arriving   => (60, 105)
  :delivered  => (22, 30)
}
