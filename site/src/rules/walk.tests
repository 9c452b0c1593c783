import ./chart { Chart }

// Gives the bell to the cow with this number, and returns where everyone ends up.
fn spots_after(chart: Chart, bell: Bell, number: Size) -> List<Spot> {
  after_move(chart.herd, chart.mountain, Collar { bell, cow: number - 1 }).spots
}

test "the belled cow walks four steps toward her barn, and the others follow" {
  chart = Chart("G---g1--r2--o---o---o---o---o---R", [(:great, 1)])
  expect spots_after(chart, :great, 2) == [:out(5), :out(6)]
}

test "a cow who hears no bell stays put" {
  chart = Chart("r1--o---o---o---r2--o---o---o---o---R", [(:little, 1)])
  expect spots_after(chart, :little, 2) == [:out(0), :out(8)]
}

test "a cow listens afresh at each step" {
  // The bell only comes within three paces of cow 2 after its third step.
  chart = Chart("r1--o---o---o---o---o---r2--R", [(:little, 2)])
  expect spots_after(chart, :little, 1) == [:out(4), :out(5)]
}

test "a leader pushes past her followers" {
  chart = Chart("r1--r2--r3--o---o---o---R", [(:great, 2)])
  expect spots_after(chart, :great, 1) == [:out(4), :out(2), :out(3)]
}

test "two bells split a herd" {
  chart = Chart("G---o---g1--g2--r3--r4--o---R", [(:great, 3), (:middle, 2)])
  expect spots_after(chart, :great, 4) == [:home, :home, :home, :home]
}

test "a bell calls from the barn, where a stranger stops at the door and blocks it" {
  chart = Chart("G---r1--g2--r3--r4--R", [(:great, 1)])
  expect spots_after(chart, :great, 4) == [:out(3), :out(4), :home, :home]
}

test "a cow behind a ridge doesn't follow" {
  drawing = `
    o---r1--o---o
                 \
      ^   ^   ^   o
                 /
    R---r2--o---o
    `
  expect spots_after(Chart(drawing, [(:great, 1)]), :great, 2) == [:out(1), :home]
  expect spots_after(Chart(drawing.replace("^", " "), [(:great, 1)]), :great, 2) == [:out(8), :home]
}

test "a bridge takes the lower number first, even before the leader" {
  drawing = `
    r2  r1
     \ /
      =---o---o---o---o---R
    `
  var herd = Chart(drawing, [(:great, 2)]).herd
  step(edit herd, Chart(drawing, []).mountain)
  expect herd.spots == [:out(2), :out(0)]
}

test "a bridge's queue leaves out the cow who's on it, and is the order in which they cross" {
  drawing = `
    r3  r1
     \ /
      =---o---o---o---o---R
     /
    r2
    `
  chart = Chart(drawing, [(:great, 1)])
  var herd = copy chart.herd
  for first in 0..3 {
    expect queue_for(herd, chart.mountain, 2) == [0, 1, 2][first..]
    step(edit herd, chart.mountain)
    expect herd.spots.find(:out(2)) == first
  }
}
