import test_tabs { css }
import server/scenarios
import ./account { joined }
import ./main { play }
import ./people { invited }

with scenarios

test "a teacher starts a class" with test_tabs {
  play(() => {
    tab = invited("tess", :teacher).0.open_tab("/")
    tab.click("New class")
    tab.type("Class name", " ")
    tab.click("Start class")
    expect tab.is_visible("Name the class in up to 80 characters.")
    tab.type("Class name", "Biology")
    tab.click("Start class")
    expect tab.texts(css(".class-card h3")) == ["Biology"]
  })
}

test "a student can't start a class" with test_tabs {
  play(() => {
    ann = joined("ann")
    expect not ann.open_tab("/").is_visible("New class")
    expect ann.send(Server.classes.start("Biology")) fails e and e.kind is :forbidden
  })
}
