import test_tabs { css, open_tab }

test "each stitch is drawn in its card's lane, and leans as its slant and turn say" with test_tabs {
  tab = open_tab("/#c3c3c3c3s1-c3c3c3c3z1-c3c3c3c3s2-c3c3c3c3s3.f-b-r-r.24.80.roll")
  leans: List<Lean> = [:falling, :rising, :rising, :level]
  for at, y in [-27, -9, 9, 27] {
    stitch = css(".belt .newest .stitches path:nth-child({at + 1})")
    expect tab.attribute(stitch, "d") == "{outline(leans[at])}"
    expect tab.attribute(stitch, "transform") == "translate(0 {y})"
  }
}
