// What it means for the overview to be true of the saved forms. Only its claims use these.
part of overview

spec fn Summary.makes_nothing_up(self, db: State) -> Bool {
  @ready.all(it => it.is_ready(db))
    and @objections.all(it => it.is_real(db))
    and @circles.all(it => it.is_real(db))
}

// Whether this lists the form if it's ready, and each of its reasons and circles.
spec fn Summary.covers(self, db: State, id: Text, form: Form) -> Bool {
  (if form.nobody_needs_stamp() { @ready.any(it => it.id == id) })
    and (every desk_id, answer in form.answers {
      if answer is :own_reason(_) { lists_reason(db, @objections, id, form, desk_id) }
    })
    and every desk_ids: List<Text> {
      if trails.is_circle(form.answers, desk_ids) {
        lists_circle(db, @circles, id, form, desk_ids[0])
      }
    }
}

spec fn Heading.is_ready(self, db: State) -> Bool {
  db.forms.row(@id) is some(form) and @is_of_open(form) and form.nobody_needs_stamp()
}

spec fn Objection.is_real(self, db: State) -> Bool {
  db.forms.row(@form.id) is some(form)
    and @form.is_of_open(form)
    and any desk_id: Text { shows_reason(db, self, form, desk_id) }
}

spec fn Circle.is_real(self, db: State) -> Bool {
  db.forms.row(@form.id) is some(form)
    and @form.is_of_open(form)
    and any desk_ids: List<Text> { shows_circle(db, self, form, desk_ids) }
}

spec fn Heading.is_of_open(self, form: Form) -> Bool {
  not form.is_retired
    and @title == form.details.title
    and @standing == answers.standing(form.answers)
}

// Whether this objection shows that desk's own reason on that form.
spec fn shows_reason(db: State, objection: Objection, form: Form, desk_id: Text) -> Bool {
  form.answers.get(desk_id) == some(:own_reason(objection.reason))
    and db.desks.row(desk_id)?.name == objection.desk
}

// Whether this shows those desks in order, and they're a circle on that form.
spec fn shows_circle(db: State, circle: Circle, form: Form, desk_ids: [Text]) -> Bool {
  trails.is_circle(form.answers, desk_ids)
    and circle.desks.size == desk_ids.size
    and every i in 0..desk_ids.size { db.desks.row(desk_ids[i])?.name == circle.desks[i] }
}

spec fn lists_reason(db: State, listed: [Objection], id: Str, form: Form, desk_id: Text) -> Bool {
  listed.any(objection => objection.form.id == id and shows_reason(db, objection, form, desk_id))
}

// A circle may be shown from any of its desks, so this asks for the one that passes through this.
spec fn lists_circle(db: State, listed: [Circle], id: Str, form: Form, desk_id: Text) -> Bool {
  any circle in listed {
    circle.form.id == id and any desk_ids: List<Text> {
      shows_circle(db, circle, form, desk_ids) and desk_ids.has(desk_id)
    }
  }
}
