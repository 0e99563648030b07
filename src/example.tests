// The example in README.md, step by step.
import test_tabs { BrowserTab, css, open_tab }
import server/scenarios
import ./helpers/accounts { sign_in_by_form }
import ./helpers/page { panel_words, pick_sensor, readouts }
import ./main { play }

with scenarios, test_tabs

fn write_request(tab: BrowserTab, title: Str, needs: [(Str, Int)]) {
  tab.click("New request")
  tab.type("Title", title)
  for (name, rate) in needs {
    pick_sensor(tab, name)
    tab.type("Rate of {name}", "{rate}")
  }
}

test "two requests that share sensors lead to the figures and the file that README.md gives" {
  play(() => {
    tab = open_tab("/")
    sign_in_by_form(tab, "admin", "a-password")
    tab.click(css("nav a", text: "Sensors"))
    tab.click("Start with the usual sensors")
    tab.click(css("nav a", text: "Runs"))
    tab.click("Plan a run")
    tab.type("Name", "FP1")
    tab.type("Circuit", "Monza")
    tab.type("Day", "2027-03-05")
    tab.type("Logger capacity, in samples/s", "1000")
    tab.click("Open for requests")

    write_request(tab, "Aero map", [("Pitot airspeed", 200), ("Front ride height", 100)])
    expect tab.texts(css(".quote dd")) == ["300", "0", "300"]
    expect panel_words(tab) == "That fits, and leaves 700 free."
    tab.click("Send to the desk")
    tab.click("Approve Aero map")

    write_request(tab, "Bouncing", [
      ("Pitot airspeed", 100), ("Front ride height", 400), ("Yaw rate", 100),
    ])
    expect tab.texts(css(".quote dd")) == ["600", "200", "400"]
    tab.click("Send to the desk")
    tab.click("Approve Bouncing")
    expect readouts(tab) == ["700", "300", "1,000"]
    expect tab.texts(css("#approved .price strong")) == ["100", "400"]

    tab.click("Lock the list")
    expect tab.has_text(css("dialog"), "The car will record 3 sensors, at 700 samples/s in all.")
    tab.click("Lock it")
    tab.click("Logger list")
    tab.click("Download CSV")
    file = copy tab.downloads()[0]
    expect file.name == "2027-03-05 Monza FP1.csv"
    expect file.text().replace("\u{feff}", "").lines() == [
      "Sensor,System,Rate (Hz)",
      "Front ride height,Aero,400",
      "Pitot airspeed,Aero,200",
      "Yaw rate,Chassis,100",
    ]
  })
}
