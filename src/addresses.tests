import test_tabs { css }
import server/scenarios { TestClient, becomes_true }
import ./main { play }
import ./people
import ./school { School }
import ./screens { sheet_rows, table_rows }
import ./users { invited, joined, signed_in }

with scenarios, test_tabs

// Returns a new student called Sam Lee, and their id.
fn namesake(school: School, mailbox: Str) -> (TestClient, Text) {
  (student, id) = invited(mailbox, called: "Sam Lee")
  school.admit(student)
  (student, id)
}

test "a teacher tells two namesakes apart, even once one has been removed" {
  play(() => {
    school = School()
    quiz = school.plain_quiz("Myths", 1)
    sams = ["sam1", "sam2"].map(mailbox => namesake(school, mailbox).0)
    quiz.sit(sams[0], "A3")
    quiz.sit(sams[1], "B3")
    quiz.close()
    sheet: List<Text> = [
      "Student,Email,Score,Right,Wrong,Certain and wrong,Blank",
      "Sam Lee,sam1@example.com,3,1,0,0,0",
      "Sam Lee,sam2@example.com,-6,0,1,1,0",
    ]

    report = school.teacher.open_tab("/quizzes/{quiz.id}")
    expect sheet_rows(report, :scores) == sheet
    report.click(css("summary"))
    expect not report.screen().contains("@")
    report.click("Students")
    expect table_rows(report, between: ",") == sheet[1..].map(row => row.replace("-", "−"))

    for (sam, other) in [(sams[0], "sam2"), (sams[1], "sam1")] {
      tab = sam.open_tab("/")
      for address in ["/classes/{school.class_id}", "/quizzes/{quiz.id}?show=students"] {
        tab.visit(address)
      }

      expect tab.is_visible("Sam Lee's score") and not tab.received_text().contains(other)
    }

    desk = school.teacher.open_tab("/classes/{school.class_id}")
    desk.click("Show email addresses")
    desk.click("Remove Sam Lee (sam2@example.com)")
    expect desk.is_visible("Remove Sam Lee (sam2@example.com)?")
    desk.click("Remove")
    expect desk.texts(css(".roster .email")) == ["sam1@example.com"]
    report.reload()
    expect sheet_rows(report, :scores) == sheet
    expect table_rows(report, between: ",") == sheet[1..].map(row => row.replace("-", "−"))
  })
}

test "the addresses beside a class's code stay out of sight until they're asked for" {
  play(() => {
    school = School()
    _ = school.enroll("ann")
    desk = school.teacher.open_tab("/classes/{school.class_id}")
    expect not desk.received_text().contains("ann@")
    desk.click("Show email addresses")
    _ = school.enroll("bo")
    expect becomes_true(
      5s,
      () => desk.texts(css(".roster .email")) == ["ann@example.com", "bo@example.com"],
    )
    match each("hide", "reload", "return") {
      "hide" => desk.click("Hide email addresses")
      "reload" => desk.reload()
      else => {
        desk.click("Classes")
        desk.back()
      }
    }

    expect desk.texts(css(".roster b")) == ["ann", "bo"] and not desk.screen().contains("@")
  })
}

test "a teacher who is made a student gets no more addresses" {
  play(() => {
    (tom, tom_id) = invited("tom", :teacher)
    school = School.start(tom, "Art")
    quiz = school.plain_quiz("Myths", 1)
    quiz.sit(school.enroll("ann"), "A3")
    asking = each(Server.addresses.in_class(school.class_id), Server.addresses.in_report(quiz.id))
    expect tom.send(asking).values() == ["ann@example.com"]
    signed_in("admin").send(Server.people.set_role(tom_id, :student))
    expect tom.send(asking) fails e and e.kind is :not_found
  })
}

test "the form for joining a class says who will see the address" {
  play(() => {
    tab = joined("ann").open_tab(each("/", "/join/ABCD-2345"))
    expect tab.has_text(css(".join-class"), "Its teacher will see your email address.")
  })
}

// ## Against a plain model

table Work | answer: Str | figures: Str {
  right    | "A3"        | "3,1,0,0,0"
  wrong    | "B3"        | "-6,0,1,1,0"
  blank    | "--"        | "0,0,0,0,1"
}

type Fate = stays | removed | rejoins
type Namesakes = List<(Work, Fate)> where it.size <= 4

test "each score comes with its own student's address, and the teacher is sent no others" (
  namesakes: Namesakes,
) {
  set_time_limit(5m)
  play(() => {
    school = School()
    quiz = school.plain_quiz("Myths", 1)
    _ = joined("stranger")
    var in_class = List<Text>(), rows = List<Text>(), unseen: List<Text> = ["stranger@"]

    // They join in the opposite order to their addresses.
    for i, (work, fate) in reverse namesakes {
      (sam, id) = namesake(school, "sam{i}")
      quiz.sit(sam, work.answer)
      if fate is not :stays { school.remove(id) }

      if fate is :rejoins { school.admit(sam) }
      if fate is not :removed { in_class.insert(0, "sam{i}@example.com") }
      if fate is :removed and work is :blank {
        unseen.push("sam{i}@")
      } else {
        rows.insert(0, "Sam Lee,sam{i}@example.com,{work.figures}")
      }
    }

    quiz.close()
    tab = school.teacher.open_tab("/quizzes/{quiz.id}?show=students")
    expect sheet_rows(tab, :scores)[1..] == rows
    if not rows.is_empty() {
      expect table_rows(tab, between: ",") == rows.map(row => row.replace("-", "−"))
    }

    tab.click("Science")
    if not in_class.is_empty() { tab.click("Show email addresses") }
    expect tab.texts(css(".roster .email")).sorted() == in_class
    expect not unseen.any(address => tab.received_text().contains(address))
  })
}
