import test_tabs { css, open_tab }
import server/scenarios { becomes_true, wait }
import ./home
import ./main { play }
import ./overview
import ./people
import ./quizzes
import ./school { School, is_refused }
import ./users { invited, join_by_form, joined, signed_in }

with scenarios

test "a teacher starts a class, and renames it" with test_tabs {
  play(() => {
    tab = invited("tess", :teacher).0.open_tab("/")
    tab.click("New class")
    tab.type("Class name", " ")
    tab.click("Start class")
    expect tab.is_visible("Name the class in up to 80 characters.")
    tab.type("Class name", "Bilogy")
    tab.click("Start class")
    tab.click("Rename")
    tab.type("Class name", "Biology")
    tab.click("Save")
    tab.click("Classes")
    expect tab.texts(css(".class-card h2, .class-card p")) == ["Biology", "You teach 0 students"]
  })
}

test "a student can't start a class" with test_tabs {
  play(() => {
    ann = joined("ann")
    expect not ann.open_tab("/").is_visible("New class")
    expect ann.send(Server.classes.start("Biology")) fails e and e.kind is :forbidden
  })
}

test "students join by the code or the link, and the teacher sees them come" with test_tabs {
  play(() => {
    school = School()
    desk = school.teacher.open_tab("/classes/{school.class_id}")
    bo = joined("bo").open_tab("/")
    bo.type("Class code", "WRONG")
    bo.click("Join class")
    expect bo.is_visible("No class has that code. Check it with your teacher.")
    bo.type("Class code", desk.texts(css(".class-code"))[0].lower_ascii())
    bo.click("Join class")
    expect bo.is_visible("Taught by tess")

    desk.click("Copy link")
    path = "/join/{school.overview().code}"
    expect desk.copied()?.ends_with(path) == true
    ann = open_tab(path, browser: "phone")
    join_by_form(ann, "ann")
    ann.click("Join class")
    expect becomes_true(5s, () => desk.texts(css(".roster b")) == ["ann", "bo"])
    desk.click("Classes")
    expect desk.is_visible("You teach 2 students")
  })
}

test "joining twice counts once, and a teacher can't join their own class" {
  play(() => {
    school = School()
    joining = school.joining()
    expect school.enroll("ann").send(joining) == school.class_id
    expect school.teacher.send(joining) fails e and e.message.contains("your own class")
    expect school.overview().students.size == 1
  })
}

test "a removed student loses the class, and a changed code keeps them out" with test_tabs {
  play(() => {
    school = School()
    (ann, old_code) = (school.enroll("ann"), school.overview().code)
    desk = school.teacher.open_tab("/classes/{school.class_id}")
    desk.click("Remove ann")
    desk.click("Remove")
    wait(1s)
    desk.click("Change code")
    desk.click("Change it")
    expect ann.send(Server.overview.show(school.class_id)) fails e and e.kind is :not_found
    expect ann.send(Server.classes.join(old_code)) fails e and e.kind is :invalid
  })
}

test "nobody but its teacher changes a class" {
  play(() => {
    school = School()
    id = school.class_id
    for other in [school.enroll("ann"), invited("tom", :teacher).0, signed_in("admin")] {
      expect other.send(Server.classes.delete(id)) fails e and e.kind is :not_found
      expect other.send(Server.classes.change_code(id)) fails e and e.kind is :not_found
      expect other.send(Server.classes.rename(id, Edit.of("Science", "Art"))) fails e
        and e.kind is :not_found
      expect other.send(Server.classes.remove_student(id, school.id_of("ann"))) fails e
        and e.kind is :not_found
    }
  })
}

test "a teacher who is made a student loses their classes" {
  play(() => {
    (tom, tom_id) = invited("tom", :teacher)
    art = School.start(tom, "Art")
    signed_in("admin").send(Server.people.set_role(tom_id, :student))
    expect tom.send(Server.home.show()).taught.is_empty()
    expect tom.send(Server.overview.show(art.class_id)) fails e and e.kind is :not_found
  })
}

test "nobody else closes a leaver's quiz, and restoring the teacher restores their classes" {
  play(() => {
    (admin, (tom, tom_id)) = (signed_in("admin"), invited("tom", :teacher))
    quiz = School.start(tom, "Art").open_quiz()
    (leaving, returning) = each(
      (Server.people.set_role(tom_id, :student), Server.people.set_role(tom_id, :teacher)),
      (Server.people.set_disabled(tom_id, true), Server.people.set_disabled(tom_id, false)),
    )
    admin.send(leaving)
    for person in [admin, tom] { expect person.send(Server.quizzes.close(quiz.id)) fails _ }

    admin.send(returning)
    restored = signed_in("tom")
    expect restored.send(Server.home.show()).taught.map(it => it.name) == ["Art"]
    expect restored.send(Server.quizzes.close(quiz.id)) succeeds
  })
}

test "only an empty class can be deleted" with test_tabs {
  play(() => {
    school = School()
    if each(true, false) { _ = school.enroll("ann") } else { _ = school.empty_draft() }
    expect is_refused(school.teacher, Server.classes.delete(school.class_id), "students or quizzes")

    tab = school.teacher.open_tab("/classes/{School.start(school.teacher, "Oops").class_id}")
    tab.click("Delete class")
    tab.click("Delete")
    expect tab.texts(css(".class-card h2")) == ["Science"]
  })
}
