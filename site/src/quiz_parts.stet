// The parts of a quiz that several screens draw.
import icons { Icon }
import locale
import /src/quizzes { Heading }
import /src/results { Solved }

// The two labels that a teacher can give a quiz. `in_passing` is for the middle of a line.
pub table Label | badge: Str      | in_passing: Str {
  practice      | "Practice"      | "practice"
  never_dropped | "Never dropped" | "never dropped"
}

// A practice quiz counts for nobody, so it's shown only as that.
pub fn label_of(heading: Heading) -> Label? {
  if heading.is_practice { return :practice }
  if heading.is_never_dropped { :never_dropped } else { none }
}

// `children` are the screen's buttons.
pub view QuizHeader(heading: Heading, children: view()) {
  <title>{heading.title}</title>
  <header id="quiz-header">
    <hgroup>
      <a class="back" href="/classes/{heading.class_id}">
        <Icon name={icons.arrow_left}/>{heading.class_name}
      </a>
      <h1>{heading.title}</h1>
      <p><Badges heading={heading}/>" {summary(heading)}"</p>
    </hgroup>
    <div class="row">children()</div>
  </header>
}

// `children` say how the quiz is going.
pub view QuizRow(heading: Heading, names_class: Bool = false, children: view()) {
  <a class="card quiz-row" class.is-open={heading.stage is :open} href="/quizzes/{heading.id}">
    <div>
      <h3>{heading.title}</h3>
      <p class="muted">
        <Badges heading={heading}/>
        if names_class { " {heading.class_name} ·" }
        " {summary(heading)}"
      </p>
    </div>
    <p class="standing">children()</p>
    <Icon name={icons.chevron_right} class="muted"/>
  </a>
}

view Badges(heading: Heading) {
  match heading.stage {
    :draft => <span class="badge warning">"Draft"</span>
    :open => <span class="badge success">"Open"</span>
    :closed => <span class="badge">"Closed"</span>
  }
  if label_of(heading) is some(label) { " " <span class="badge primary">{label.badge}</span> }
}

fn summary(heading: Heading) -> Text {
  "{heading.question_count.with_noun("question", "questions")} · {locale.moment_date(heading.since)}"
}

pub view KeyNotes(solved: Solved) {
  if not solved.explanation.is_blank() { <p class="explanation">{solved.explanation}</p> }
  if solved.is_corrected {
    <p class="alert warning corrected">"The right answer was corrected after the quiz closed."</p>
  }
}
