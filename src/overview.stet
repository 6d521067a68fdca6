// The whole review at a glance.
part overview_spec

import server/backend { User }
import ../share/answers { Reason, Standing }
import ../share/trails
import ./desks
import ./saved_form { Form }
import ./state { State }

pub data Heading { id: Text, title: Text, standing: Standing, yearly_count: Int? }

// `followers` counts the desks whose referrals end at this reason.
pub data Objection { form: Heading, desk: Text, reason: Reason, followers: Int }

// Each desk names the next, and the last names the first.
pub data Circle { form: Heading, desks: List<Text> }

// How many forms have this standing, and how many of them are handed in each year.
pub data Share { key standing: Standing, forms: Int, yearly_count: Int }

// The lists leave out retired stamps, and begin with the forms that are handed in most.
pub data Summary {
  shares: List<Share>,
  ready: List<Heading> = [],
  objections: List<Objection> = [],
  circles: List<Circle> = [],
}

export query summary(_: User, db: State) -> Summary {
  // The three lists make nothing up, and leave nothing out.
  claim succeeds and result.makes_nothing_up(db)
  claim succeeds and every id: Text {
    if db.forms.row(id) is some(form) and not form.is_retired { result.covers(db, id, form) }
  }

  forms = db.forms.all().values()
  var found = Summary { shares: Standing.all.map(standing => share_of(forms, standing)) }
  busiest_first = db.forms.all().to_list().sorted_by(((_, it)) => -yearly_count(it))
  for at, (id, form) in busiest_first {
    invariant found.makes_nothing_up(db)
    invariant every done in busiest_first[..at] {
      done.1.is_retired or found.covers(db, done.0, done.1)
    }

    if not form.is_retired { found.add(db, id, form) }
  }

  found
}

fn yearly_count(form: Form) -> Int { form.details.yearly_count else 0 }

fn share_of(forms: [Form], standing: Standing) -> Share {
  those = forms.filter(form => form.standing() == standing)
  Share { standing, forms: those.size, yearly_count: those.sum(yearly_count) }
}

fn Summary.add(edit self, db: State, id: Str, saved: Form) {
  proved require identical(db.forms.row(id), some(saved)) and not saved.is_retired
  proved require @makes_nothing_up(db)
  claim @makes_nothing_up(db)
  claim @covers(db, id, saved)
  claim @ready.starts_with(old @ready)
    and @objections.starts_with(old @objections)
    and @circles.starts_with(old @circles)

  details = saved.details
  form = Heading {
    id,
    title: details.title,
    standing: saved.standing(),
    yearly_count: details.yearly_count,
  }

  if form.standing is :ready { @ready.push(form) }
  groups = trails.groups(saved.answers)
  for at, group in groups {
    invariant @objections.all(it => it.is_real(db)) and @objections.starts_with(old @objections)
    invariant @circles.all(it => it.is_real(db)) and @circles.starts_with(old @circles)
    invariant every done in groups[..at] {
      if done.ending is :reason { lists_reason(db, @objections, id, saved, done.heads[0]) }
    }

    invariant every done in groups[..at] {
      if done.ending is :circle {
        any circle in @circles {
          circle.form.id == id and shows_circle(db, circle, saved, done.heads)
        }
      }
    }

    names = group.heads.map(desk_id => desks.name_of(db, desk_id))
    if group.ending is :circle { @circles.push(Circle { form, desks: names }) }
    if saved.answers.get(group.heads[0]) is some(:own_reason(reason)) {
      @objections.push(Objection { form, desk: names[0], reason, followers: group.followers.size })
    }
  }
}
