// Random orders, whose answers have to match those of a simple model of the station.
import server/scenarios { CommandResult, remove_file, run_command }
import ../main { count_name, true_position, with_mount, write_bearings }

// A station as README.md describes it. The mount is turned a count at a time.
data Station {
  position: Int = 0,
  is_homed: Bool = true,
  min: Int = -540,
  max: Int = 540,
  pass: List<Int> = [],  // empty once it's dropped
  reached: Int = 0,
}

fn Station.allows(self, position: Int) -> Bool { @min <= position <= @max }

fn Station.has_pass(self) -> Bool { @reached < @pass.size }

fn Station.set_pass(edit self, pass: [Int]) {
  @pass = copy pass
  @reached = 0
}

// Returns false if the mount needs homing. No step pushes it far enough to lose its turn.
fn Station.recover(edit self) -> Bool {
  if not @allows(@position) { @is_homed = false }
  if not @is_homed { @set_pass([]) }
  while @has_pass() and @pass[@reached] == @position { @reached += 1 }
  @is_homed
}

// Returns the exit code.
fn Station.follow(edit self, until: Int?, crash_after: Int?) -> Int {
  var travel = 0
  while @recover() and @reached < (until else @pass.size) {
    if crash_after == 0 { return 5 }
    @position += (@pass[@reached] - @position).sign()
    travel += 1
    if crash_after == travel { return 5 }
  }

  0
}

fn Station.passes_that_fit(self, bearings: [Int]) -> List<List<Int>> {
  var fits = List<List<Int>>()
  for turn in -2..=2 {
    var pass: List<Int> = [bearings[0] + 360 * turn]
    for bearing in bearings[1..] {
      var next = pass[pass.size - 1] + 180
      while (next - bearing) % 360 != 0 { next -= 1 }
      pass.push(next)
    }

    if pass.all(position => @allows(position)) { fits.push(pass) }
  }

  fits
}

// Everything is in sixths of a turn, so that ties, repeats and stops on a bearing are common.
pub type Sixths = Int where 0 <= it < 6
pub type Bearings = List<Sixths> where 1 <= it.size <= 9
pub type Until = Int where 1 <= it <= 5
pub type Stop = Int where -10 <= it <= 10

pub type Order =
  | track(Bearings, until: Until?, crash_after: Sixths?)
  | resume(until: Until?, crash_after: Sixths?)
  | move(Stop)
  | push_and_recover(is_clockwise: Bool)
  | home
  | limits(min: Stop?, max: Stop?)
  | lose_count

pub type Orders = List<Order> where it.size <= 10

// Carries out the order, and returns the exit code.
fn Station.obey(edit self, order: Order) -> Int {
  match order {
    :track(bearings, until, crash_after) => {
      if (until else 1) > bearings.size { return 2 }
      fits = @passes_that_fit(bearings.map(bearing => 60 * bearing))
      best = fits.min_by(fit => ((fit[0] - @position).abs(), -fit[0])) else return 1
      if not @recover() { return 3 }
      @set_pass(best)
      return @follow(until, crash_after.map(sixths => 60 * sixths))
    }
    :resume(until, crash_after) => {
      had_pass = @has_pass()
      if had_pass and (until else 1) > @pass.size { return 2 }
      if not @recover() { return 3 }
      if not had_pass { return 1 }
      return @follow(until, crash_after.map(sixths => 60 * sixths))
    }
    :move(stop) => {
      if not @allows(60 * stop) { return 1 }
      if not @recover() { return 3 }
      @set_pass([])
      @position = 60 * stop
    }
    :push_and_recover(is_clockwise) => {
      @position += if is_clockwise { 60 } else { -60 }
      if not @recover() { return 3 }
    }
    :home => {
      @set_pass([])
      @is_homed = @allows(@position)
      if not @is_homed { return 1 }
    }
    :lose_count => {
      @set_pass([])
      @is_homed = false
    }
    :limits(none, none) => {}
    :limits(min, max) => {
      low = min.map(stop => 60 * stop) else @min
      high = max.map(stop => 60 * stop) else @max
      if low > high { return 2 }
      if @is_homed {
        if not @recover() { return 3 }
        ahead = [@position] + @pass[@reached..]
        if ahead.any(position => position < low or position > high) { return 1 }
      }

      @min = low
      @max = high
    }
  }

  0
}

fn follow_options(until: Until?, crash_after: Sixths?) -> Text {
  (until.map(count => " --until {count}") else "")
    + (crash_after.map(sixths => " --crash-after {60 * sixths}") else "")
}

pub fn run_order(order: Order) -> CommandResult {
  match order {
    :track(bearings, until, crash_after) => {
      write_bearings("pass", bearings.map(bearing => 60 * bearing))
      run_command("az track pass{follow_options(until, crash_after)}")
    }
    :resume(until, crash_after) => run_command("az resume{follow_options(until, crash_after)}")
    :move(stop) => run_command("az move {60 * stop}")
    :push_and_recover(is_clockwise) => {
      expect run_command("az push {if is_clockwise { 60 } else { -60 }}").exit_code == 0
      run_command("az recover")
    }
    :home => run_command("az home {true_position()}")
    :lose_count => {
      remove_file(count_name)
      run_command("az push 0")
    }
    :limits(min, max) => run_command(
      "az limits"
        + (min.map(stop => " --min {60 * stop}") else "")
        + (max.map(stop => " --max {60 * stop}") else "")
    )
  }
}

fn expect_as_model(orders: [Order]) {
  var model = Station {}
  for order in orders + [:resume(none, none), :limits(none, none)] {
    answer = run_order(order)
    expect answer.exit_code == model.obey(order) and true_position() == model.position

    if answer.exit_code != 0 {
      expect answer.stdout == ""
    } else if order is :limits(_, _) {
      expect answer.stdout == "limits {model.min} to {model.max}\n"
    } else if model.has_pass() or order is :track(_, _, _) | :resume(_, _) {
      ends = "from {model.pass[0]} to {model.pass[model.pass.size - 1]}"
      expect answer.stdout.contains(
        "pass {ends}, {model.reached} of {model.pass.size} bearings reached\nposition {model.position} ("
      )
    } else {
      expect not answer.stdout.contains("pass")
    }
  }
}

test "passes and limits match a simple model" (orders: Orders) with scenarios {
  with_mount(() => expect_as_model(orders))
}

// The pass is from -60 to 120. Some crashes leave it on a bearing that isn't yet counted.
test "a change of limits anywhere in a pass matches the model" with scenarios {
  crash_after = each(0..5)
  (min, max): (Stop?, Stop?) = each((-1, 2), (0, none), (1, none), (2, 2), (none, 1), (none, 0))
  with_mount(() => expect_as_model([:track([5, 1, 2], none, crash_after), :limits(min, max)]))
}
