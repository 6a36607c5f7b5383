// The three rules on where a `day` line may stand, which are applied as each line is read.
import ./source { Position, mistake }
import ./syntax { Day, Item }

// What the rules need to know of the lines that have been read.
pub type Calendar {
  today: Day? = none,
  first_statement: Position? = none,
  first_work_by_file: Map<Size, Position> = Map(),
}

pub fn Calendar.new() -> Calendar { Calendar {} }

// Takes each line of each file in turn, and fails at a `day` line that breaks a rule.
pub fn Calendar.admit(edit self, item: Item, at: Position) {
  if item is :statement(_) and @first_statement is none { @first_statement = at }
  if is_work(item) and not @first_work_by_file.has(at.file) { @first_work_by_file[at.file] = at }

  :day(day) = item else return
  @refuse_statement_above_first_day(day)
  @refuse_work_above_later_file_day(day)
  @refuse_date_out_of_order(day)
  @today = day
}

// Whether the item is part of the day in progress, and so could change that day's report.
fn is_work(item: Item) -> Bool {
  match item {
    :lot(_) | :silo(_, _) | :statement(_) => true
    :grades(_) | :certifications(_) | :procedure(_) | :day(_) => false
  }
}

// A statement there would belong to no day.
fn Calendar.refuse_statement_above_first_day(self, day: Day) {
  if @today is none and @first_statement is some(statement) {
    fail mistake(statement, "only declarations may stand above the first day")
      .noting(day.at, "the first day starts here")
  }
}

// Work above a file's first `day` line would change the report of an earlier file's day.
fn Calendar.refuse_work_above_later_file_day(self, day: Day) {
  previous = @today else return
  if previous.at.file != day.at.file and @first_work_by_file.get(day.at.file) is some(work) {
    fail mistake(work, "this would be booked on {previous.date}, so move it below the `day` line")
      .noting(day.at, "this file's first day starts here")
  }
}

fn Calendar.refuse_date_out_of_order(self, day: Day) {
  if @today is some(previous) and day.date <= previous.date {
    fail mistake(day.at, "{day.date} isn't later than the day before it, {previous.date}")
      .noting(previous.at, "that day starts here")
  }
}
