// Plays generated steps on the real server and on a plain model of one form's review, which is
// written from SPEC.md and NOTES.md. They have to accept the same steps, and show the same things.
import calls { Edit, ExportCall, Seen }
import server/scenarios { TestClient, kill, start }
import ../share/answers { Answer, Standing }
import ../share/batches { Outcome }
import ../share/details { Details }
import ./account { signed_in }
import ./batch_answering { Tick }
import ./desk_history
import ./desks
import ./history { Version }
import ./main { play }
import ./overview
import ./people { id_of, invited }
import ./town { Town, reason }
import ./workload
import ./retiring
import ./forms
import ./seats

// A clerk goes by the desk that they start at.
type Desk = housing | tax | water
type Choice = silence | no_need | own_reason | refer(Desk)
type Name = housing | tax | water | revenue | works
type Title = refund | rebate

type Step =
  | answer(clerk: Desk, desk: Desk, choice: Choice)
  | answer_own(Desk, Choice)
  | retire(is_fresh: Bool)  // If it isn't fresh, it comes from the coordinator's last screen.
  | bring_back(is_fresh: Bool)
  | answer_in_batch(clerk: Desk, desk: Desk, choice: Choice, is_fresh: Bool)  // or as last ticked
  | retire_in_batch(is_fresh: Bool)
  | import_again(has_note: Bool, desk: Desk?, is_fresh: Bool)  // or as last previewed
  | edit_details(title: Title, has_note: Bool)
  | ask(Desk)
  | take_off(Desk)
  | rename(Desk, Name)
  | seat(clerk: Desk, desk: Desk)
  | unseat(clerk: Desk, desk: Desk)
  | toggle_account(Desk)
  | crash

type Steps = List<Step> where it.size <= 24

// The form's row in a paste, and what importing it would do.
data Pasted { title: Title, has_note: Bool, desk_name: Text? }
data Effect { sets_note: Bool = false, asks: Desk? = none }

data Model {
  details: (Title, Bool) = (:refund, false),
  answers: Map<Desk, Choice> = Map(),
  names: Map<Desk, Text> = Map.of(Desk.all, desk => (desk, Text(desk.name))),
  names_at_answer: Map<Desk, Text> = Map(),
  seats: Set<(Desk, Desk)> = Set.of(Desk.all.map(desk => (desk, desk))),
  seat_lines: List<(Desk, Text)> = Desk.all.map(desk => (desk, "Kondo seated {desk.name}")),
  disabled: Set<Desk> = Set(),
  taken_off: List<(Desk, Text)> = [],  // with the name that it had
  is_retired: Bool = false,
  changes: Int = 0,
  changes_seen: Int = 0,
  ticked: Map<Desk, Choice> = Map(),  // Each desk's answer when it last ticked the form.
  spoiled: Set<Desk> = Set(),  // Those for whom it has since been retired, retitled or taken away.
  previewed: (Pasted, Effect?)? = none,
}

// Returns whether the step is accepted.
fn Model.apply(edit self, step: Step) -> Bool {
  (answers_before, seats_before, was_retired) = (copy @answers, copy @seats, @is_retired)
  match step {
    :answer_own(desk, choice) => return @apply(:answer(desk, desk, choice))
    :answer(clerk, desk, choice) => {
      if @is_retired or not @seats.has((clerk, desk)) or not @answers.has(desk) { return false }
      if choice == :refer(desk) { return false }
      if @answers[desk] != choice { @names_at_answer[desk] = @names[desk] }
      @answers[desk] = choice
      if choice is :refer(named) and not @answers.has(named) { @answers[named] = :silence }
    }
    :answer_in_batch(clerk, desk, choice, is_fresh) => {
      if is_fresh or not @ticked.has(desk) {
        @ticked[desk] = @answers.get(desk) else :silence
        _ = @spoiled.swap_remove(desk)
      }

      if @spoiled.has(desk) or @answers.get(desk) != @ticked[desk] { return false }
      return @apply(:answer(clerk, desk, choice))
    }
    :retire_in_batch(is_fresh) => return @apply(:retire(is_fresh))
    :import_again(has_note, desk, is_fresh) => {
      if is_fresh or @previewed is none {
        row = Pasted { title: @details.0, has_note, desk_name: desk.map(it => @names[it]) }
        @previewed = (row, @effect_of(row))
      }

      some((pasted, some(shown))) = copy @previewed else panic("a fresh row has no problem")
      if @effect_of(pasted) != shown { return false }
      if shown.sets_note { _ = @apply(:edit_details(@details.0, true)) }
      if shown.asks is some(asked) { @answers[asked] = :silence }
    }
    :retire(is_fresh) | :bring_back(is_fresh) => {
      if is_fresh { @changes_seen = @changes }
      needed: Standing = if step is :retire(_) { :ready } else { :retired }
      if @standing() != needed or @changes_seen != @changes { return false }
      @is_retired = not @is_retired
      if @is_retired { @spoiled = Set.of(Desk.all) }
    }
    :edit_details(title, has_note) => {
      if @is_retired { return false }
      if title != @details.0 and @giving(:silence).size < @answers.size { return false }
      if @details != (title, has_note) { @changes += 1 }
      if title != @details.0 { @spoiled = Set.of(Desk.all) }
      @details = (title, has_note)
    }
    :ask(desk) => {
      if @is_retired { return false }
      if not @answers.has(desk) { @answers[desk] = :silence }
    }
    :take_off(desk) => {
      if @is_retired { return false }
      choice = @answers.get(desk) else return true
      if choice is not :silence or @answers.size == 1 or @giving(:refer(desk)).size > 0 {
        return false
      }

      _ = @answers.swap_remove(desk)
      _ = @spoiled.add(desk)
      @taken_off.push((desk, @names[desk]))
    }
    :rename(desk, name) => {
      if @names[desk] == name.name { return true }
      if @names.values().has(name.name) { return false }
      @seat_lines.push((desk, "Kondo renamed the desk from “{@names[desk]}” to “{name.name}”"))
      @names[desk] = name.name
    }
    :seat(clerk, desk) => {
      if @disabled.has(clerk) { return false }
      _ = @seats.add((clerk, desk))
    }
    :unseat(clerk, desk) => _ = @seats.swap_remove((clerk, desk))
    :toggle_account(clerk) => {
      if @disabled.has(clerk) { _ = @disabled.swap_remove(clerk) } else { _ = @disabled.add(clerk) }
      for desk in Desk.all { _ = @seats.swap_remove((clerk, desk)) }
    }
    :crash => {}
  }

  if @answers != answers_before or @is_retired != was_retired { @changes += 1 }
  for (clerk, desk) in @seats {
    if not seats_before.has((clerk, desk)) { @seat_lines.push((desk, "Kondo seated {clerk.name}")) }
  }

  for (clerk, desk) in seats_before {
    if not @seats.has((clerk, desk)) { @seat_lines.push((desk, "Kondo unseated {clerk.name}")) }
  }

  true
}

// Returns none if the row's title or desk is no longer there.
fn Model.effect_of(self, row: Pasted) -> Effect? {
  if row.title != @details.0 { return none }
  named = Desk.all.first_where(desk => row.desk_name == @names[desk])
  if named is none and row.desk_name is not none { return none }
  if @is_retired { return Effect {} }
  Effect {
    sets_note: row.has_note and not @details.1,
    asks: if named is some(desk) and not @answers.has(desk) { named } else { none },
  }
}

fn Model.giving(self, choice: Choice) -> List<Desk> {
  Desk.all.filter(desk => @answers.get(desk) == choice)
}

fn Model.answered_as(self, desk: Desk) -> Text {
  if @answers[desk] is :silence or @names_at_answer[desk] == @names[desk] { return "" }
  @names_at_answer[desk]
}

fn Model.standing(self) -> Standing {
  if @is_retired { return :retired }
  if @giving(:own_reason).size > 0 { return :objected }
  if @giving(:silence).size > 0 { :waiting } else { :ready }
}

// Where this many referrals lead, if there are that many.
fn Model.after(self, desk: Desk, referrals: Int) -> Desk? {
  if referrals == 0 { return desk }
  some(:refer(named)) = @answers.get(desk) else return none
  @after(named, referrals - 1)
}

fn Model.leads(self, from: Desk, to: Desk) -> Bool {
  [1, 2, 3].any(referrals => @after(from, referrals) == to)
}

data Real {
  town: Town,
  form: Text,
  screen: Seen<Version>,
  ticks: Map<Desk, Tick> = Map(),
  previewed: ExportCall<Outcome>? = none,
}

fn Real.answer(self, choice: Choice) -> Answer {
  match choice {
    :silence => :unanswered
    :no_need => :no_need
    :own_reason => reason("Article 9")
    :refer(named) => :because_of(@town.id(named.name))
  }
}

fn details_of(title: Title, has_note: Bool) -> Details {
  Details { title: title.name, note: if has_note { "The green one." } else { "" } }
}

// Returns the reply's status.
fn Real.apply(edit self, step: Step, model: Model) -> Int {
  kondo = copy @town.coordinator
  if step is :retire(true) | :retire_in_batch(true) | :bring_back(true) {
    @screen = @town.seen(@form)
  }

  reply = match step {
    :answer_own(desk, choice) => return @apply(:answer(desk, desk, choice), model)
    :answer(clerk, desk, choice) => {
      @town.clerk(clerk.name).post_call(@town.answering(@form, desk.name, @answer(choice)))
    }
    :answer_in_batch(clerk, desk, choice, is_fresh) => {
      if is_fresh or not @ticks.has(desk) { @ticks[desk] = @town.tick(@form, desk.name) }
      batch = Server.batch_answering.save(@town.id(desk.name), [@ticks[desk]], @answer(choice))
      @town.clerk(clerk.name).post_call(batch)
    }
    :retire_in_batch(_) => {
      kondo.post_call(Server.retiring.retire_all([
        retiring.Tick { version: @screen.value, title: "" },
      ]))
    }
    :import_again(has_note, desk, is_fresh) => {
      if is_fresh or @previewed is none {
        Details { title, note, .. } = details_of(model.details.0, has_note)
        name = desk.map(it => model.names[it]) else ""
        @previewed = @town.importing("Form\tDesk\tNote\n{title.upper_ascii()}\t{name}\t{note}")
      }

      kondo.post_call(@previewed else panic("it was just set"))
    }
    :retire(_) => kondo.post_call(Server.retiring.retire(@screen))
    :bring_back(_) => kondo.post_call(Server.retiring.bring_back(@screen, "Let's ask again."))
    :edit_details(title, has_note) => {
      change = Edit.of(@town.review(@form).details, details_of(title, has_note))
      kondo.post_call(Server.forms.update(@form, change))
    }
    :ask(desk) => kondo.post_call(Server.forms.add_desk(@form, @town.id(desk.name)))
    :take_off(desk) =>
      kondo.post_call(Server.forms.remove_desk(@form, @town.id(desk.name), "Not {desk.name}"))
    :rename(desk, name) => {
      kondo.post_call(
        Server.desks.rename(@town.id(desk.name), Edit.of(model.names[desk], Text(name.name)))
      )
    }
    :seat(clerk, desk) => {
      kondo.post_call(Server.seats.give(@town.id(desk.name), id_of(kondo, clerk.name)))
    }
    :unseat(clerk, desk) => {
      kondo.post_call(Server.seats.take_away(@town.id(desk.name), id_of(kondo, clerk.name)))
    }
    :toggle_account(clerk) => {
      was_disabled = model.disabled.has(clerk)
      kondo.send(Server.people.set_disabled(id_of(kondo, clerk.name), not was_disabled))
      if was_disabled { @town.clerks[clerk.name] = signed_in(clerk.name) }
      return 200
    }
    :crash => {
      kill()
      start([])
      return 200
    }
  }

  // A batch that a form has stopped says so in its result.
  if reply.body.starts_with(`{"refused"`) { 409 } else { reply.status() }
}

fn Real.expect_to_show(self, model: Model) {
  review = @town.review(@form)
  expect review.standing == model.standing()
  expect review.details == details_of(model.details.0, model.details.1)
  expect Map.of(review.positions, it => (it.desk, it.answer))
    == Map.of(model.answers.keys(), desk => (model.names[desk], @answer(model.answers[desk])))
  expect review.history.map(it => it.words).filter(it => it.contains(" off the form")).reversed()
    == model.taken_off.map(((desk, name)) => {
      "took {name} off the form, without an answer from it: “Not {desk.name}”"
    })

  answered_as = Map.of(model.answers.keys(), desk => (model.names[desk], model.answered_as(desk)))
  expect Map.of(review.positions, it => (it.desk, Text(it.answered_as else ""))) == answered_as
  rows = @town.coordinator.get("/answers.csv").body.lines()[1..].map(row => row.split(',').list())
  expect Map.of(rows, cells => (Text(cells[2]), Text(cells[cells.size - 1]))) == answered_as

  summary = @town.coordinator.send(Server.overview.summary())
  expect summary.ready.size == if model.standing() is :ready { 1 } else { 0 }
  expect summary.objections.map(it => (it.desk, it.followers)).sorted()
    == model.giving(:own_reason)
      .map(desk => {
        (model.names[desk], Int(Desk.all.count(other => model.leads(other, desk))))
      })
      .sorted()

  // Three desks can't make two circles.
  circle = Desk.all.filter(desk => model.leads(desk, desk) and not model.is_retired)
  expect summary.circles.flat_map(it => it.desks).sorted()
    == circle.map(desk => model.names[desk]).sorted()

  for desk in Desk.all {
    lines = @town.coordinator.send(Server.desk_history.of_desk(@town.id(desk.name)))
    expect lines.map(it => "{it.author} {it.words}").reversed()
      == model.seat_lines.filter(it => it.0 == desk).map(it => it.1)
  }

  tallies = @town.coordinator.send(Server.workload.tallies())
  by_name = Desk.all.sorted_by(desk => model.names[desk])
  expect tallies.map(it => (it.has_clerks, it.unanswered == 1)) == by_name.map(desk => {
    (Desk.all.any(clerk => model.seats.has((clerk, desk))), model.giving(:silence).has(desk))
  })
}

// Returns the model as it ends up. The form starts with Tax alone on it.
fn compare(steps: [Step]) -> Model {
  var town = Town { coordinator: invited("Kondo", :coordinator).0 }
  for desk in Desk.all { town.add_desk(desk.name, desk.name) }
  form = town.add_form("refund", ["tax"])
  var real = Real { screen: town.seen(form), town, form }, model = Model {}
  model.answers[:tax] = :silence
  for step in steps {
    status = real.apply(step, model)
    if model.apply(step) { expect status == 200 } else { expect 400 <= status < 500 }
    real.expect_to_show(model)
  }

  model
}

const make_circle: List<Step> = [
  :answer_own(:tax, :refer(:water)), :answer_own(:water, :refer(:tax)),
]

// Each run begins with a circle, since generated steps would seldom get as far as a retirement.
test "the server agrees with a plain model of a review" (steps: Steps) with scenarios {
  set_time_limit(5m)
  play(() => { _ = compare(make_circle + steps) })
}

test "a reason that's given and taken back still stops an older screen's retirement"
    with scenarios {
  play(() => {
    is_fresh = each(false, true)
    steps: List<Step> = [
      :bring_back(true),  // This is refused, but the coordinator has now seen the circle.
      :answer_own(:tax, :own_reason),
      :crash,
      :answer_own(:tax, :refer(:water)),
      :retire(is_fresh),
    ]
    expect compare(make_circle + steps).is_retired == is_fresh
  })
}

test "an answer keeps the name that it was saved under, through any number of renames"
    with scenarios {
  play(() => {
    steps: List<Step> = [
      :rename(:tax, :revenue),
      :rename(:water, :tax),
      :answer_own(:tax, each(Choice.silence, :no_need, :refer(:water))),
      :rename(:water, :works),
      :rename(:tax, :tax),
      :crash,
    ]
    expect compare(make_circle + steps).answered_as(:water) == "water"
  })
}

test "a form that was retitled or lost its desk stops a batch until it's ticked again"
    with scenarios {
  play(() => {
    changes: List<Step> = each(
      [:edit_details(:rebate, false), :edit_details(:refund, false)],
      [:ask(:water), :take_off(:tax), :ask(:tax)],
    )
    is_fresh = each(false, true)
    ticking: List<Step> = [:answer_in_batch(:tax, :tax, :silence, true)]
    sending: List<Step> = [:answer_in_batch(:tax, :tax, :no_need, is_fresh)]
    expect (compare(ticking + changes + sending).answers[:tax] is :no_need) == is_fresh
  })
}

test "an update from a paste stops an older screen's retirement, even if it's sent again"
    with scenarios {
  play(() => {
    steps: List<Step> = [
      :bring_back(true),  // This is refused, but the coordinator has now seen the circle.
      :import_again(true, each(Desk.tax, :housing), true),
      :import_again(true, :housing, each(false, true)),
      :retire(false),
    ]
    expect not compare(make_circle + steps).is_retired
  })
}
