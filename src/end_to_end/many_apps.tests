// Worked cases in which many small services could hide a plan.
import server/scenarios { CommandResult }
import /src/drawn { Job }
import /src/files { file, service, three_machines }
import /src/home_file
import /src/main { run_job, run_on, with_tool }
import /src/reader

fn emptying_attic(contents: Str) -> Job { Job { home: home_file.parse(contents), leaving: 0 } }

fn app(number: Int, memory_mb: Int, data_mb: Int) -> Text {
  service("app{number}", memory_mb, data_mb, on: ["desk"])
}

// It would copy less if wiki and db could trade places, but apps have to make room for media.
fn crowded_desk(apps: List<Text>, media_cost: Int?) -> Text {
  large: List<Text> = [
    service("media", 3584, 500, on: ["attic"], stop_cost: media_cost),
    service("wiki", 3584, 700, on: ["desk"]),
    service("db", 5120, 2000, on: ["closet"]),
  ]

  file(three_machines([4096, 8192, 8192]), large + apps)
}

test "as few apps as will do step aside, and nothing stops" with scenarios {
  media_cost: Int? = each(none, 8)
  (count, summary) = each(
    (14, "7 moves, copying 6,500 MB"),
    (16, "9 moves, copying 8,500 MB"),
    (20, "13 moves, copying 12,500 MB"),
  )

  apps = List.filled_by(count, at => app(at, 128, 1000))
  job = emptying_attic(crowded_desk(apps, media_cost))
  with_tool(() => {
    printout = run_job(job, none)
    expect printout.search == summary and not printout.mentions_limit()
    expect reader.follow(job, printout.rows).summary() == summary
  })
}

test "apps that all differ step aside too" with scenarios {
  set_time_limit(120s)
  apps = List.filled_by(18, at => app(at, 110 + 2 * at, 1000 + at))
  job = emptying_attic(crowded_desk(apps, media_cost: 8))
  with_tool(() => {
    // desk is 1,262 MB short, which takes ten apps whose numbers add up to 81.
    expect reader.follow(job, run_job(job, none).rows).summary() == "11 moves, copying 10,581 MB"
  })
}

// Three large services have to move, in turn, before closet has room for media.
fn tangled(others: List<Text>, media_cost: Int?, attic_has: List<Text> = []) -> Text {
  large: List<Text> = [
    service("media", 3328, 4000, on: ["attic"], stop_cost: media_cost),
    service("wiki", 768, 2000, on: ["closet"]),
    service("db", 2560, 500, on: ["desk"]),
    service("mail", 2304, 200, on: ["closet"]),
    service("photos", 3072, 100, on: ["closet"]),
    service("git", 4352, 200, on: ["desk"]),
  ]

  file(three_machines([4224, 8320, 8320], attic_has), large + others)
}

test "apps that all differ and needn't move don't hide the large services' plan" with scenarios {
  set_time_limit(120s)
  job = emptying_attic(tangled(List.filled_by(24, at => app(at, 4, 50 + at)), media_cost: 8))
  with_tool(() => {
    expect reader.follow(job, run_job(job, none).rows).summary() == "4 moves, copying 6,600 MB"
  })
}

test "apps that needn't move don't hide the moves of the large services" with scenarios {
  apps = List.filled_by(24, at => app(at, 4, 50))
  moves = """
    1.  wiki    closet -> desk   2,000 MB
    2.  db      desk -> closet     500 MB
    3.  photos  closet -> desk     100 MB
    4.  media   attic -> closet  4,000 MB

    """

  with_tool(() => {
    for contents in [tangled(apps, media_cost: none), tangled(apps, media_cost: 8)] {
      expect run_on(contents, "home.json attic") == CommandResult {
        stdout: """
          Old placer: couldn't place mail
          Search:     4 moves, copying 6,600 MB

          To empty attic, follow the search's plan, one move at a time:

          """
          + moves,
      }
    }

    tv = service("tv", 256, 300, on: ["attic"], devices: ["tuner"], stop_cost: 3)
    with_tv = tangled([tv] + apps, media_cost: 8, attic_has: ["tuner"])
    expect run_on(with_tv, "--late-stops home.json attic") == CommandResult {
      stdout: """
        Old placer: couldn't place mail, tv
        Search:     1 stop, costing 3, and 4 moves, copying 6,600 MB

        To empty attic, follow the search's plan, one step at a time:

        """
        + moves
        + "5.  tv      stop on attic\n",
    }
  })
}
