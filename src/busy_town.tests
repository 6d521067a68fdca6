// A review that's well under way, for the scenes that read figures back, and for screenshots.
import ../share/answers { Reason }
import ./desks
import ./people { invited }
import ./seats
import ./town { Town, open_town, reason }

pub fn busy_town() -> Town {
  var town = open_town()
  town.add_desk("Childcare", "Chiba")
  town.add_desk("Elderly Care", "Endo")
  town.add_desk("National Health Insurance", "Nakamura")
  town.add_desk("Residents", "Rokugawa")
  add_ready_forms(town)
  add_objected_forms(town)
  add_waiting_forms(town)
  add_retired_forms(town)
  town
}

// Each of 32 desks names the next on one form, and the ninth after it on another.
pub fn crowded_town() -> Town {
  town = town_of_32_desks()
  names = town.desk_ids.keys()
  for (title, step) in [("Refund", 1), ("Lease", 9)] {
    form = town.add_form(title, names.map(name => name[..]))
    for n, name in names { town.refer(form, name, names[(n + step) % 32]) }
  }

  town
}

pub fn town_of_32_desks() -> Town {
  var town = Town { coordinator: invited("Kondo", :coordinator).0 }
  (clerk, clerk_id) = invited("Abe")
  kinds: [Str] = ["Tax", "Elderly Care", "National Health Insurance", "Water"]
  names = List.filled_by(32, n => "{kinds[n / 8]} {n % 8 + 1}")
  for name in names {
    town.desk_ids[name] = town.coordinator.send(Server.desks.add(name))
    town.coordinator.send(Server.seats.give(town.id(name), clerk_id))
    town.clerks[name] = clerk
  }

  town
}

// Each of these desks names the same one, on four new forms.
pub fn name_one_desk(town: Town, desks: [Str], named: Str) {
  for number in 1..=4 {
    form = town.add_form("Claim {number}", desks)
    for desk in desks { town.refer(form, desk, named) }
  }
}

fn add_ready_forms(town: Town) {
  refund = town.add_form("Overpaid tax refund", ["Tax", "Accounts", "Residents", "Housing"], 1_800)
  town.refer(refund, "Tax", "Accounts")
  town.refer(refund, "Accounts", "Residents")
  town.refer(refund, "Residents", "Tax")
  town.refer(refund, "Housing", "Tax")

  town.answer(town.add_form("Bus pass for seniors", ["Elderly Care"]), "Elderly Care", :no_need)
}

fn add_objected_forms(town: Town) {
  lease = town.add_form(
    "Public housing lease",
    ["Housing", "Tax", "Water", "Accounts", "Residents", "Childcare"],
    140,
  )
  town.answer(
    lease,
    "Housing",
    reason("The guarantor's registered seal is checked against their certificate."),
  )
  town.refer(lease, "Tax", "Housing")
  town.refer(lease, "Water", "Tax")
  town.refer(lease, "Accounts", "Residents")
  town.refer(lease, "Residents", "Accounts")

  payers: [Str] = ["National Health Insurance", "Elderly Care", "Tax"]
  debit = town.add_form("Direct debit request", payers, 3_100)
  for desk in payers { town.refer(debit, desk, "Accounts") }
  words = "The bank compares it with the account's seal, and returns the form without one."
  town.answer(debit, "Accounts", :own_reason(Reason { ground: :outside_body, words }))
}

fn add_waiting_forms(town: Town) {
  allowance =
    town.add_form("Child allowance claim", ["Childcare", "Tax", "Residents"], 950, "2027-03-01")
  town.refer(allowance, "Childcare", "Tax")
  town.answer(allowance, "Residents", :no_need)

  _ = town.add_form(
    "After-school club application",
    ["Childcare", "Tax", "Water"],
    400,
    "2027-03-15",
  )
}

fn add_retired_forms(town: Town) {
  address = town.add_form("Change of address notice", ["Residents", "Water"], 4_200)
  town.answer(address, "Residents", :no_need)
  town.refer(address, "Water", "Residents")
  town.retire(address)

  service = town.add_form("Start or stop water service", ["Water", "Accounts"], 2_600)
  town.refer(service, "Water", "Accounts")
  town.refer(service, "Accounts", "Water")
  town.retire(service)
}
