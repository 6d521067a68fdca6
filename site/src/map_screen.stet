// Every referral in the town hall, in one drawing.
import ../../src/referrals { Reliance }
import ./drawing
import ./geometry
import ./layout { Shell }
import ./parts { Shortlist }
import ./placing
import ./seals { ArrowShape, Canvas, Seal }
import ./ticking { form_count }

// A ring of more would have to shrink so far that its names couldn't be read.
const most_in_ring = 10

view MapScreen(edit desk: Text = "") at "/map" in Shell {
  live reliances = await Server.referrals.all()
  live names = desk_names(@reliances)
  live shown =
    @reliances.filter(it => not @names.has(@desk) or it.desk == @desk or it.named == @desk)

  <title>"Map"</title>
  <header>
    <hgroup>
      <h1>"Who waits on whom"</h1>
      <p>
        "An arrow leads from a desk to the one that it keeps a stamp for, on any form under review."
      </p>
    </hgroup>
    <select aria-label="Desk" value={edit @desk}>
      <option value="">"All desks"</option>
      for name in @names { <option value={name}>{name}</option> }
    </select>
  </header>
  if @reliances.is_empty() {
    <p class="empty">"No desk is keeping a stamp for another's sake."</p>
  } else {
    <div class="with-aside">
      <div class="card">
        if @names.size <= most_in_ring {
          <Ring names={@names} reliances={@shown}/>
        } else {
          <Columns names={@names} reliances={@shown}/>
        }
        <small class="muted">
          "A thicker arrow stands for more forms, and the list says how many. Arrows make an empty circle only when they're all about the same form."
        </small>
      </div>
      <aside class="stack reliances">
        <h2>"The commonest referrals"</h2>
        <Shortlist items={@shown}>
          view row(reliance) { <RelianceRow reliance={reliance}/> }
        </Shortlist>
      </aside>
    </div>
  }
}

fn desk_names(reliances: [Reliance]) -> List<Text> {
  names = reliances.map(it => it.desk) + reliances.map(it => it.named)
  Set.of(names).keys().sorted()
}

const label = "The desks, with an arrow for each referral in the list"

view Ring(names: List<Text>, reliances: List<Reliance>) {
  live centers = placing.place_evenly(names)
  live involved = desk_names(reliances)
  live counted =
    reliances.map(it => (geometry.chord(@centers[it.desk], @centers[it.named]), Int(it.forms.size)))
  live count_places = placing.place_counts(@counted, @centers.values())

  <Canvas label={label} centers={@centers.values()}>
    for index, reliance in reliances key (reliance.desk, reliance.named) {
      <ArrowShape
        arrow={@counted[index].0}
        label="{reliance.desk} names {reliance.named}"
        count={reliance.forms.size}
        count_at={@count_places[index]}
      />
    }
    for name, center in @centers {
      <Seal name={name} kind={:referral} center={center} is_faded={not @involved.has(name)}/>
    }
  </Canvas>
}

const row_height = 44.0

// The names are outside the picture, so they keep their size, and more desks only make it taller.
view Columns(names: List<Text>, reliances: List<Reliance>) {
  live involved = desk_names(reliances)

  <div class="facing" style.--row-height="{row_height}px">
    for side, desks in names.chunks(names.size.ceil_div(2)) key side {
      <ul>
        for name in desks {
          <li class.faded={not @involved.has(name)} title={name}><span>{name}</span></li>
        }
      </ul>
    }

    // The style sheet shows whichever of these there's room for.
    <Links class="roomy" gap={340.0} names={names} reliances={reliances}/>
    <Links class="tight" gap={110.0} names={names} reliances={reliances}/>
  </div>
}

// These arrows run too close together for counts, which are left to the list.
view Links(gap: F64, names: List<Text>, reliances: List<Reliance>, ...svg) {
  live centers = placing.place_facing(names, gap, row_height)
  live width = gap + 4.0 * geometry.dot_radius
  live height = F64(names.size.ceil_div(2)) * row_height

  <svg
    viewBox="{-@width / 2.0} 0 {@width} {@height}"
    width={@width}
    role="img"
    aria-label={label}
    ...
  >
    for reliance in reliances key (reliance.desk, reliance.named) {
      (some(from), some(to)) =
        (@centers.get(reliance.desk), @centers.get(reliance.named)) else continue
      <ArrowShape
        arrow={geometry.link(from, to)}
        label="{reliance.desk} names {reliance.named}"
        count={reliance.forms.size}
      />
    }
    for _name, center in @centers {
      <circle class="dot" cx={center.x} cy={center.y} r={geometry.dot_radius}/>
    }
  </svg>
}

view RelianceRow(reliance: Reliance) {
  <div>
    <p class="referral-pair">
      <strong>"{reliance.desk} → {reliance.named}"</strong>
      <span class="count">{form_count(reliance.forms.size)}</span>
    </p>
    for instance in reliance.forms {
      <p class="instance">
        <a href="/forms/{instance.form_id}">{instance.title}</a>
        <span class="muted">{drawing.heading(instance.ending)}</span>
      </p>
    }
  </div>
}
