// Draws who is waiting on whom for one form, with a figure for each place that referrals end in.
import locale
import ../../share/answers { Kind }
import ../../share/trails { Ending, Group }
import ../../src/review { Position }
import ./geometry
import ./placing
import ./seals { ArrowShape, Canvas, Seal }

pub view Drawing(positions: List<Position>) {
  live groups = trails.groups(Map.of(positions, position => (position.desk_id, position.answer)))
  live apart = Set.of(@groups.filter(is_lone_silence).map(group => group.heads[0]))

  <div class="figures">
    for group in @groups if not is_lone_silence(group) key group.heads[0] {
      <Figure group={group} positions={positions}/>
    }
    if not @apart.is_empty() {
      <LoneSilences positions={positions.filter(it => @apart.has(it.desk_id))}/>
    }
  </div>
  <ul class="legend">
    for kind in Kind.all {
      <li><span class="mark {kind.name}"></span>{kind.label}</li>
    }
  </ul>
}

fn is_lone_silence(group: Group) -> Bool { group.ending is :silence and group.followers.is_empty() }

// These have no arrows to draw, and on a new form that's every desk.
view LoneSilences(positions: List<Position>) {
  <figure class="card ends-in-silence lone">
    <figcaption>
      <strong>{heading(:silence)}</strong>
      <span>
        "Nobody waits on {if positions.size == 1 { "this desk" } else { "these desks" }}."
      </span>
    </figcaption>
    <ul>
      for position in positions {
        <li><span class="mark unanswered"></span>{position.desk}</li>
      }
    </ul>
  </figure>
}

view Figure(group: Group, positions: List<Position>) {
  live centers = placing.place(group)
  live members = positions.filter(position => @centers.has(position.desk_id))
  live head_names = positions.filter(it => group.heads.has(it.desk_id)).map(it => it.desk)
  live caption = describe(group, locale.list(@head_names))

  <figure class="card ends-in-{group.ending.name}">
    <figcaption><strong>{heading(group.ending)}</strong><span>{@caption}</span></figcaption>
    <Canvas label={@caption} centers={@centers.values()}>
      for member in @members {
        center = @centers.get(member.desk_id) else continue
        if member.answer is :because_of(named) and @centers.get(named) is some(target) {
          bend = if group.heads.has(member.desk_id) { 0.22 } else { 0.0 }
          <ArrowShape
            arrow={geometry.arrow(center, target, bend)}
            label="{member.desk} names {member.leads_to[0]}"
          />
        }
        <Seal name={member.desk} kind={member.answer.kind()} center={center}/>
      }
    </Canvas>
  </figure>
}

pub table heading(ending: Ending) -> Str {
  :reason  => "A real reason"
  :circle  => "An empty circle"
  :silence => "No answer yet"
  :no_need => "No need"
}

fn describe(group: Group, heads: Str) -> Text {
  start = match group.ending {
    :reason => "{heads} needs the stamp."
    :circle => "{heads} only point at each other."
    :silence => "{heads} has yet to answer."
    :no_need => "{heads} can do without it."
  }

  count = group.followers.size
  if count == 0 {
    start
  } else {
    "{start} {count.with_noun("desk waits", "desks wait")} on them."
  }
}
