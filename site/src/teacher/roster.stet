// Who is in a class, and the code that lets them in.
import avatar { Avatar }
import browser { window }
import icons { Icon }
import locale
import widgets/dialog
import widgets/toasts
import /src/addresses
import /src/classes
import /src/overview { Student }
import ../format { by_name }

pub view ClassCode(class_id: Text, code: Text) {
  fn copy_link() {
    if await Clipboard.write("{window.location.origin}/join/{code}") {
      toasts.show("The link has been copied.", kind: :success)
    } else {
      toasts.show("This browser wouldn't copy the link. Share the code instead.", kind: :error)
    }
  }

  fn change_code() {
    detail = "The old code and its link will stop working. Students who have joined will stay."
    if await dialog.confirm("Change the class code?", detail: detail, accept: "Change it") {
      await Server.classes.change_code(class_id)
    }
  }

  <div class="card stack">
    <p class="muted">"Students join with this code"</p>
    <p class="class-code">{code}</p>
    <div class="row">
      <button class="small" on.click={await copy_link()}>
        <Icon name={icons.link}/>"Copy link"
      </button>
      <button class="small ghost" on.click={await change_code()}>"Change code"</button>
    </div>
  </div>
}

// This is beside the code, which the class is shown, so the addresses aren't even fetched until
// they're asked for.
pub view Roster(class_id: Text, students: List<Student>) {
  var shows_emails = false

  <div class="card stack">
    <h2>{students.size.with_noun("student", "students")}</h2>
    if students.is_empty() {
      <p class="muted">"Students will appear here as they join."</p>
    }
    if @shows_emails or not students.is_empty() {
      <button class="small" on.click={@shows_emails = not @shows_emails}>
        if @shows_emails { "Hide email addresses" } else { "Show email addresses" }
      </button>
    }
    if @shows_emails {
      <ListWithEmails class_id={class_id} students={students}/>
    } else {
      <StudentList class_id={class_id} students={students}/>
    }
  </div>
}

view ListWithEmails(class_id: Text, students: List<Student>) {
  live emails = Server.addresses.in_class(class_id)

  <StudentList class_id={class_id} students={students} emails={@emails}/>
}

view StudentList(class_id: Text, students: List<Student>, emails: Map<Text, Text>? = none) {
  <ul class="list roster">
    for student in by_name(students, it => it.name) {
      <StudentRow class_id={class_id} student={student} email={emails?.get(student.id)}/>
    }
  </ul>
}

view StudentRow(class_id: Text, student: Student, email: Text?) {
  live who = if email is some(address) { "{student.name} ({address})" } else { student.name }

  fn remove() {
    detail = "Their answers will stay in your reports. To stop them from joining again, change the code too."
    if await dialog.confirm(
      "Remove {@who}?",
      detail: detail,
      accept: "Remove",
      is_destructive: true,
    ) {
      await Server.classes.remove_student(class_id, student.id)
    }
  }

  <li>
    <Avatar name={student.name}/>
    <div>
      <b>{student.name}</b>
      if email is some(address) { <small class="email">{address}</small> }
      <small>"Joined {locale.moment_date(student.joined_at)}"</small>
    </div>
    <button class="ghost icon" aria-label="Remove {@who}" on.click={await remove()}>
      <Icon name={icons.x}/>
    </button>
  </li>
}
