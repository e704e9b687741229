locked port Numbers = Belt<Int>

data Unlucky {}

// Each job takes a different time, so that the workers overtake each other.
fn expect_squares(job_count: Int, unlucky: Int?) {
  with Numbers = new<Int>() {
    with_workers(
      Numbers,
      job_count,
      () => 0,
      (edit _, edit tray) => {
        _ = tasks.sleep(Duration.from_ms(tray * 7 % 5))
        if unlucky == tray { fail Unlucky {} }
        tray *= tray
      },
      () => {
        var results = List<Int>()
        run(
          Numbers,
          0,
          2,
          (number, edit tray) => {
            tray = number
            tray < job_count
          },
          (edit tray) => results.push(tray),
        )

        expect unlucky is none and results == List.filled_by(job_count, i => i * i)
      },
    )
  }
}

test "results come back in order, whichever worker finishes first" {
  job_count = each(0, 1, 20)
  simulate(() => expect_squares(job_count, none))
}

test "a worker's failure stops the driver, and is passed on" {
  unlucky = each(0, 11, 19)
  simulate(() => expect expect_squares(20, unlucky) fails Unlucky {})
}
