// The whole review at a glance.
import server/backend { User }
import ../share/answers { Reason, Standing }
import ../share/trails
import ./desks
import ./saved_form { Form }
import ./state { State }

pub data Heading { id: Text, title: Text, standing: Standing, yearly_count: Int? }

// `followers` counts the desks whose referrals end at this reason.
pub data Objection { form: Heading, desk: Text, reason: Reason, followers: Int }

// Each desk names the next, and the last names the first.
pub data Circle { form: Heading, desks: List<Text> }

// How many forms have this standing, and how many of them are handed in each year.
pub data Share { key standing: Standing, forms: Int, yearly_count: Int }

// The lists leave out retired stamps, and begin with the forms that are handed in most.
pub data Summary {
  shares: List<Share>,
  ready: List<Heading> = [],
  objections: List<Objection> = [],
  circles: List<Circle> = [],
}

export query summary(_: User, db: State) -> Summary {
  forms = db.forms.all().values()
  var found = Summary { shares: Standing.all.map(standing => share_of(forms, standing)) }
  for (id, form) in db.forms.all().to_list().sorted_by(((_, it)) => -yearly_count(it)) {
    if not form.is_retired { found.add(db, id, form) }
  }

  found
}

fn yearly_count(form: Form) -> Int { form.details.yearly_count else 0 }

fn share_of(forms: [Form], standing: Standing) -> Share {
  those = forms.filter(form => form.standing() == standing)
  Share { standing, forms: those.size, yearly_count: those.sum(yearly_count) }
}

fn Summary.add(edit self, db: State, id: Str, saved: Form) {
  details = saved.details
  form = Heading {
    id,
    title: details.title,
    standing: saved.standing(),
    yearly_count: details.yearly_count,
  }

  if form.standing is :ready { @ready.push(form) }
  for group in trails.groups(saved.answers) {
    names = group.heads.map(desk_id => desks.name_of(db, desk_id))
    if group.ending is :circle { @circles.push(Circle { form, desks: names }) }
    if saved.answers.get(group.heads[0]) is some(:own_reason(reason)) {
      @objections.push(Objection { form, desk: names[0], reason, followers: group.followers.size })
    }
  }
}
