import server/scenarios { main_host, write_file }

fn no_main() -> u8 { 0 }

fn contents(spool: Spool) -> List<u8> {
  var all = List<u8>()
  spool.read_with(piece => all.extend(piece))
  all
}

test "what's added comes back in order, in memory or not" (pieces: List<List<u8>>, memory_limit: u8)
    with scenarios {
  scenarios.run(no_main, autostart: false, () => {
    var spool = Spool.new(memory_limit)
    for piece in pieces {
      spool.add(piece)
      expect spool.recent.size <= memory_limit
    }

    expect contents(spool) == pieces.join([])
  })
}

test "whatever the disk does, it gives all of the output or fails" with scenarios {
  scenarios.run(no_main, autostart: false, () => simulate(() => {
    var spool = Spool.new(2)
    for piece in ["abc", "d", "ef", "g"] { spool.add(piece) }
    kept = contents(spool) catch io.Error(_) { return }
    expect kept == "abcdefg".bytes
  }))
}
