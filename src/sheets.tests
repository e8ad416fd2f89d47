// The scripts in test/ measure the sheets. These only read their text.
import server/scenarios
import ./command { read_output, run_design, with_tool }
import ./samples { bordered, lotus, pale_tile, river }

test "a map and a key come before the tracing pages" with scenarios {
  with_tool(() => {
    expect run_design(bordered(), "40x60cm", "--pages out.pdf").exit_code == 0
    file = read_output("out.pdf")
    expect file.contains("/Count 11 ")
    expect file.contains("(3-3)")
      and not file.contains("(3-4)")
      and file.contains("(2 blue #1f3a93)")
  })
}

test "the paper and the overlap change the pages, and never the estimate" with scenarios {
  options = "--paper {each(Paper.all).name} --overlap {each(1, 100)} --pages out.pdf"
  ground = each("", `, "ground": {"thread": "blue", "spacing": 25}`)
  source = bordered(ground)
  with_tool(() => {
    usual = run_design(source, "40x60cm", "").stdout
    expect run_design(source, "40x60cm", options).stdout
      .starts_with(usual.cut_text("Tracing pages").0)
  })
}

test "two Bengali designs of one size label their pages differently" with scenarios {
  with_tool(() => {
    labels: List<Text> = [pale_tile.replace("V30", "V29"), pale_tile].map(source => {
      expect run_design(source, "300x300mm", "--pages out.pdf").exit_code == 0
      file = read_output("out.pdf")
      copy (file.lines().first_where(line => line.contains("(Row 1")) else panic("it has a page"))
    })

    expect labels[0] != labels[1]
  })
}

// Lost sheets are printed again, and have to join the old ones.
test "the examples keep their codes" with scenarios {
  (source, code) = each((lotus, "XIM37ODZ"), (river, "725VOQYP"))
  with_tool(() => {
    expect run_design(source, "150x200cm", "--pages out.pdf").exit_code == 0
    expect read_output("out.pdf").contains("(Pattern {code})")
  })
}
