// NEXT, and when a crew's next job is suggested.
import tasks
import server/scenarios { close, stored_rows, write_file }
import ./fixtures { example_table, with_example_cemetery, with_paused_mowers, with_small_cemetery }
import ./helpers {
  crash, hours, publish, receive, send, sign_in, start_again, subscribe, under_way,
}

with scenarios

test "a crew's next job is suggested first, through moves and a restart, until it gets there" {
  with_paused_mowers(announcement => {
    nearest = "PAUSE chapel TRY rose lily oak\n"
    meadow_first = "PAUSE chapel TRY meadow rose lily\n"
    expect send("mowers", "NEXT meadow") == "OK\n{meadow_first}"
    expect send("mowers", "NEXT meadow") == "OK\n"

    expect send("mowers", "STOPPED") == "OK\n"
    expect send("mowers", "NEXT oak") == "OK\nPAUSE chapel TRY oak rose lily\n"
    expect send("office", "CREWS") == "OK 1\nCREW mowers stopped chapel 92\n"
    expect send("mowers", "NEXT") == "OK\n{nearest}"
    expect send("mowers", "NEXT rose") == "OK\n"

    expect send("mowers", "AT lily 92") == "OK\nWORK lily\n"
    expect send("mowers", "NEXT meadow") == "OK\n"
    expect send("mowers", "AT chapel 92") == "OK\n{meadow_first}"

    crash()
    start_again()
    expect sign_in("mowers") == "OK\n{announcement}{meadow_first}"

    // The diggers' next job is their own, and goes when they sign off.
    expect subscribe("diggers", "chapel 92") == "{announcement}{nearest}"
    expect send("diggers", "NEXT elm") == "OK\nPAUSE chapel TRY elm rose lily\n"
    expect send("diggers", "LEAVE") == "OK\nCLEAR lee\nGONE\n"
    expect send("diggers", "AT chapel 92") == "OK\n{announcement}{nearest}"
    expect receive("mowers") == ""

    expect send("mowers", "AT meadow 92") == "OK\nCLEAR lee\nWORK meadow\n"
    expect send("mowers", "AT chapel 92") == "OK\n{announcement}{nearest}"
  })
}

test "the README's crew is offered its next job first" {
  with_example_cemetery(() => {
    announcement = publish("lee rose/112 {under_way} 50 gate chapel")
    expect subscribe("mowers", "lily 94 90") == "{announcement}PAUSE lily TRY oak elm meadow\n"
    expect send("mowers", "NEXT meadow") == "OK\nPAUSE lily TRY meadow oak elm\n"
    expect send("mowers", "AT meadow 94 90") == "OK\nWORK meadow\n"
  })
}

test "a next job outlasts a refused AT, a dropped connection and a release, but not a removal" {
  with_paused_mowers(announcement => {
    paused = "{announcement}PAUSE chapel TRY meadow rose lily\n"
    _ = send("mowers", "NEXT meadow")
    expect send("mowers", "AT meadow") == "ERR syntax\n"
    close("mowers")
    expect sign_in("mowers") == "OK\n{paused}"

    expect send("office", "END lee") == "OK\n"
    expect receive("mowers") == "CLEAR lee\nWORK chapel\n"
    _ = publish("lee gate/1 {under_way} 50")
    expect receive("mowers") == paused

    expect send("office", "REMOVE mowers") == "OK\n"
    expect receive("mowers") == "CLEAR lee\nGONE\n"
    expect send("mowers", "AT chapel 92") == "OK\n{announcement}PAUSE chapel TRY rose lily oak\n"
  })
}

test "a next job that would disturb a service is kept, and is suggested once it wouldn't" {
  with_paused_mowers(_ => {
    // From meadow, the mowers would make 44 dB at elm and 66 dB at meadow itself. From the
    // chapel they're heard only at elm.
    (plot, limit, cleared) = each(("elm/7", 43, "CLEAR kim\n"), ("meadow/7", 70, ""))
    _ = publish("kim {plot} {under_way} {limit}")
    _ = receive("mowers")
    expect send("mowers", "NEXT meadow") == "OK\n"

    expect send("office", "END kim") == "OK\n"
    expect receive("mowers") == "{cleared}PAUSE chapel TRY meadow rose lily\n"
  })
}

test "a next job that a new distance table lacks is ignored, until the table has it again" {
  with_paused_mowers(announcement => {
    _ = send("mowers", "NEXT meadow")

    // Oak is the table's first section, so it would show if that stood in for the missing one.
    crash()
    write_file(
      "site.csv",
      """
        meters, oak, gate, chapel, rose
        oak,     20,  420,    330,  300
        gate,   420,   20,    120,  260
        chapel, 330,  120,     20,  150
        rose,   300,  260,    150,   20
        """,
    )
    start_again()
    expect sign_in("mowers") == "OK\n{announcement}PAUSE chapel TRY rose oak\n"
    expect send("mowers", "AT chapel 92") == "OK\nPAUSE chapel TRY rose oak\n"

    crash()
    write_file("site.csv", example_table)
    start_again()
    expect sign_in("mowers") == "OK\n{announcement}PAUSE chapel TRY meadow rose lily\n"
  })
}

test "of crews that name one next job at once, only as many are offered it as there's room for" {
  with_small_cemetery(() => {
    // From gate or oak each would make 48 dB at the grave, so only one of them can go there.
    _ = publish("lee rose/12 {hours("09:00", "10:00")} 50")
    crews = ["ann", "bo", "cy"]
    for crew in crews { _ = subscribe(crew, "rose 108") }

    replies = simulate(only: [], () => tasks.map(crews[1..], crew => send(crew, "NEXT oak")))
    expect replies.all(reply => reply.starts_with("OK\n"))
    orders = crews.map(crew => send("{crew}-radio", "CREW token-for-testing-{crew}"))
    expect orders.map(lines => copy lines.lines()[2])
      == ["PAUSE rose TRY elm", "PAUSE rose TRY oak", "PAUSE rose TRY elm"]
  })
}

test "a NEXT that's refused is told why, and changes nothing" {
  with_paused_mowers(_ => {
    expect send("mowers", "NEXT meadow") == "OK\nPAUSE chapel TRY meadow rose lily\n"
    expect sign_in("diggers") == "OK\nGONE\n"
    saved = stored_rows("crews")
    for crew in ["diggers", "mowers"] {
      for arguments in ["oak elm", "oak@0-5", "nowhere oak", "oak/1", "x".repeat(33)[..]] {
        expect send(crew, "NEXT {arguments}") == "ERR syntax\n"
      }

      expect send(crew, "NEXT nowhere") == "ERR section\n"
    }

    for line in ["NEXT oak", "NEXT"] { expect send("diggers", line) == "ERR missing\n" }
    expect send("office", "NEXT oak") == "ERR command\n"
    expect stored_rows("crews") == saved
    expect receive("mowers") == ""
  })
}
