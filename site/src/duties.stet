// The forms that a desk is on.
import locale
import ../../src/workload { Duty }
import ./parts { DueDay, Shortlist }

pub view Duties(duties: List<Duty>) {
  live unanswered = duties.filter(duty => duty.kind is :unanswered)
  live answered = duties.filter(duty => duty.kind is not :unanswered)

  <div class="sections">
    <section class="stack to-answer">
      <h2>"To answer"</h2>
      <Shortlist items={@unanswered} empty="Nothing is waiting for this desk.">
        view row(duty) {
          <DutyRow duty={duty}/>
          if duty.answer_by is some(day) { <DueDay day={day} is_overdue={duty.is_overdue}/> }
        }
      </Shortlist>
    </section>
    <section class="stack answered">
      <h2>"Answered, and still under review"</h2>
      <Shortlist items={@answered} empty="There are none.">
        view row(duty) {
          <DutyRow duty={duty}/>
          <span class="muted wide-only">{duty.kind.label}</span>
        }
      </Shortlist>
    </section>
  </div>
}

view DutyRow(duty: Duty) {
  <span class="mark {duty.kind.name}"></span>
  <div>
    <a href="/forms/{duty.form_id}">{duty.title}</a>
    if not duty.waiting.is_empty() {
      <small>"Waiting on this desk: {locale.list(duty.waiting)}"</small>
    }
  </div>
}

// Lets a clerk work through their forms without going back to the list.
pub view NextDuty(desk_id: Text) {
  live duties = Server.workload.of_desk(desk_id)

  unanswered = (@duties else return).filter(duty => duty.kind is :unanswered)

  if unanswered.first() is some(next) {
    <p>
      <a href="/forms/{next.form_id}">"Next: {next.title}"</a>
      <span class="muted">" ({unanswered.size} left)"</span>
    </p>
  } else {
    <p class="success">"Your desk has answered every form."</p>
  }
}
