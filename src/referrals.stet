// Who names whom, across all the forms that are under review.
import server/backend { User }
import ../share/trails { Ending }
import ./desks
import ./state { State }

// `ending` is where the referral leads on this form.
pub data Instance { key form_id: Text, title: Text, ending: Ending }

// The forms on which one desk names another. The desks go by their names.
pub data Reliance { desk: Text, named: Text, forms: List<Instance> }

// The pairs with the most forms come first.
export query all(_: User, db: State) -> List<Reliance> {
  var by_pair = Map<(Text, Text), List<Instance>>()
  for row in db.forms.all_by(it => it.title) {
    form = row.value()
    if form.is_retired { continue }
    for desk_id, answer in form.answers {
      :because_of(named_id) = answer else continue
      pair = (desks.name_of(db, desk_id), desks.name_of(db, named_id))
      ending = trails.follow(form.answers, desk_id).ending
      instance = Instance { form_id: row.key(), title: form.details.title, ending }
      by_pair.get_or_insert(pair, []).push(instance)
    }
  }

  reliances = by_pair.map((pair, forms) => Reliance { desk: pair.0, named: pair.1, forms })
  reliances.sorted_by(it => (-it.forms.size, it.desk[..], it.named[..]))
}
