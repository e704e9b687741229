import ./catalog { Catalog }
import ./helpers { short_run }
import ./newick { Parser }

// Passes on a tree of three nodes, and a chooser whose run of this kind has had that tree.
fn with_run(kind: RunKind, scene: fn(edit Chooser, Tree)) {
  var parser = Parser.new(), catalog = Catalog.new(), chooser = Chooser.new(short_run, false)
  _ = helpers.parse(edit parser, "(a:1,b:1);", edit catalog)
  chooser.start_run(kind)
  chooser.note_tree(parser.tree())
  scene(edit chooser, parser.tree())
}

fn renewals_to_leave_edits(edit chooser: Chooser) -> Int {
  var count = 1
  while chooser.reconsider_edits(3, 2, () => false) is none { count += 1 }
  count
}

test "edits wait longer to give way once rows of lengths have been a mistake" {
  with_run(:edits, (edit chooser, tree) => {
    expect renewals_to_leave_edits(edit chooser) == 2
    chooser.start_run(:lengths)
    chooser.note_tree(tree)
    expect chooser.reconsider_lengths([1, 2, 3, 4], [1, 2, 0, 0]) is none
    expect chooser.reconsider_lengths([1, 2, 3, 4], [1, 2, 3, 0]) == :edits
    chooser.start_run(:edits)
    expect renewals_to_leave_edits(edit chooser) == 5
  })
}

test "wasteful edits give way only if the tree is dated" {
  is_dated = each(false, true)
  with_run(:edits, (edit chooser, _) => {
    for _ in 0..5 {
      expect chooser.reconsider_edits(3, 1, () => is_dated) is none
      chooser.note_edits(3, 1000)
    }

    expect (chooser.reconsider_edits(3, 1, () => is_dated) == :ages) == is_dated
  })
}

test "ages give way to edits after a calm stretch, which has to be longer the next time" {
  with_run(:irregular_ages, (edit chooser, tree) => {
    for stretch in [16, 64] {
      for _ in 0..stretch {
        expect chooser.reconsider_ages(tree, :nearly_level) is none
        chooser.note_ages(16, Steadiness { count: 15 })
      }

      expect chooser.reconsider_ages(tree, :nearly_level) == :edits
    }
  })
}
