// The situations that scenes begin in. A scene runs the real main on a simulated network, disk and
// clock, and each other file in this folder has the scenes about one subject.
import server/scenarios { move_clock, wait }
import ../main
import ./helpers {
  crew_names, hours, listed, moment, publish, receive, send, set_clock, sign_in, start_broker,
  subscribe, under_way,
}

// From 100 m, a machine of 90 dB makes 50 dB. From 1000 m it makes 30 dB, and isn't heard.
pub const small_table = """
  meters, gate, rose, lily,  oak,  elm
  gate,     10, 1000, 1000,  100, 2000
  rose,   1000,   10,  100, 1000, 2000
  lily,   1000,  100,   10,  900, 1900
  oak,     100, 1000,  900,   10, 1000
  elm,    2000, 2000, 1900, 1000,   10
  """

pub const example_table = embed "../../example/distances.csv"

// Runs `scenario` on a machine that has the tokens and this distance table, before the broker has
// ever been started.
pub fn with_new_machine(table: [u8], scenario: fn()) {
  crew_tokens = crew_names.map(crew => "{crew}:token-for-testing-{crew}").join(",")
  scenarios.run(
    main.main,
    autostart: false,
    settings: ["OFFICE_TOKENS=records:token-for-testing-office", "CREW_TOKENS={crew_tokens}"],
    files: [("site.csv", table)],
    () => scenario(),
  )
}

// ## The small cemetery

// Runs `scenario` at nine in the morning, with only the office signed in.
pub fn with_small_cemetery(scenario: fn()) {
  with_new_machine(small_table, () => {
    start_broker()
    set_clock("09:00")
    scenario()
  })
}

// ## The example cemetery

// Runs `scenario` with only the office signed in.
pub fn with_example_cemetery(scenario: fn()) {
  with_new_machine(example_table, () => {
    start_broker()
    scenario()
  })
}

// Runs `scenario` with no service yet, the diggers at the gate and the mowers at a place.
pub fn with_both_crews_working(mowers: Str, scenario: fn()) {
  with_example_cemetery(() => {
    _ = subscribe("diggers", "gate 98")
    _ = subscribe("mowers", mowers)
    scenario()
  })
}

// Runs `scenario` with kim and lee under way, and the diggers and the mowers both paused for lee.
pub fn with_both_crews_paused(scenario: fn()) {
  with_both_crews_working("elm 100", () => {
    _ = publish("kim meadow/7 {under_way} 70")
    _ = publish("lee rose/112 {under_way} 36")
    expect send("office", "CREWS") == listed("asked gate 98", "asked elm 100")
    scenario()
  })
}

// Runs `scenario` with the mowers paused at the chapel for lee, which is under way at the gate.
// It's given the line that announces the service.
pub fn with_paused_mowers(scenario: fn(Text)) {
  with_example_cemetery(() => {
    announcement = publish("lee gate/1 {under_way} 50")
    expect subscribe("mowers", "chapel 92") == "{announcement}PAUSE chapel TRY rose lily oak\n"
    scenario(announcement)
  })
}

// Runs `scenario` some time before the mowers' pause is due at 09:55. It's given the line that
// announces the service. The diggers have only signed in.
pub fn with_pause_due_in(time: Duration, scenario: fn(Text)) {
  with_example_cemetery(() => {
    // This lets the store tidy its files first. A slow disk would then block its core, which stops
    // a whole simulation, so slow/hung_upkeep.py tries that on the built broker.
    move_clock(moment("09:53") - time - Clock.now())
    wait(2m)
    _ = subscribe("mowers", "chapel 92")
    _ = sign_in("diggers")
    announcement = publish("lee gate/1 {hours("10:00", "11:00")} 50")
    expect receive("mowers") == announcement
    scenario(announcement)
  })
}
