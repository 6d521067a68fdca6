// Every referral in the town hall, in one drawing.
import ../../src/referrals { Reliance }
import ./drawing
import ./geometry
import ./layout { Shell }
import ./parts { Shortlist }
import ./placing
import ./seals { ArrowShape, Canvas, Seal }

view MapScreen(edit desk: Text = "") at "/map" in Shell {
  live reliances = await Server.referrals.all()
  live names = desk_names(@reliances)
  live shown =
    @reliances.filter(it => not @names.has(@desk) or it.desk == @desk or it.named == @desk)

  <title>"Map"</title>
  <header>
    <hgroup>
      <h1>"Who waits on whom"</h1>
      <p>
        "An arrow leads from a desk to the one that it keeps a stamp for, on any form under review."
      </p>
    </hgroup>
    <select aria-label="Desk" value={edit @desk}>
      <option value="">"All desks"</option>
      for name in @names { <option value={name}>{name}</option> }
    </select>
  </header>
  if @reliances.is_empty() {
    <p class="empty">"No desk is keeping a stamp for another's sake."</p>
  } else {
    <div class="with-aside">
      <div class="card">
        <Ring names={@names} reliances={@shown}/>
        <small class="muted">
          "Arrows make an empty circle only when they're all about the same form."
        </small>
      </div>
      <aside class="stack reliances">
        <h2>"The commonest referrals"</h2>
        <Shortlist items={@shown}>
          view row(reliance) { <RelianceRow reliance={reliance}/> }
        </Shortlist>
      </aside>
    </div>
  }
}

fn desk_names(reliances: [Reliance]) -> List<Text> {
  names = reliances.map(it => it.desk) + reliances.map(it => it.named)
  Set.of(names).keys().sorted()
}

view Ring(names: List<Text>, reliances: List<Reliance>) {
  live centers = placing.place_evenly(names)
  live involved = desk_names(reliances)

  <Canvas
    label="The desks, with an arrow for each referral in the list"
    centers={@centers.values()}
  >
    for reliance in reliances key (reliance.desk, reliance.named) {
      (some(from), some(to)) =
        (@centers.get(reliance.desk), @centers.get(reliance.named)) else continue
      <ArrowShape
        arrow={geometry.chord(from, to)}
        label="{reliance.desk} names {reliance.named}"
        count={reliance.forms.size}
      />
    }
    for name, center in @centers {
      <Seal name={name} kind={:referral} center={center} is_faded={not @involved.has(name)}/>
    }
  </Canvas>
}

view RelianceRow(reliance: Reliance) {
  <div>
    <strong>"{reliance.desk} → {reliance.named}"</strong>
    for instance in reliance.forms {
      <p class="instance">
        <a href="/forms/{instance.form_id}">{instance.title}</a>
        <span class="muted">{drawing.heading(instance.ending)}</span>
      </p>
    }
  </div>
}
