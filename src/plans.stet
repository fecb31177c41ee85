// Plans a schedule of lessons, by taking the best one at each step.
import unicode
import ./absences { AbsenceSize }
import ./company { Company, Performers }
import ./lessons { Lesson, advise }
import ./masks
import ./verdict { is_complete }

pub type LessonCount = Int where 1 <= it <= 20

// The most lessons that a plan may have.
pub data Limits { in_all: LessonCount, per_pupil: LessonCount? }

pub data Plan {
  lessons: List<Lesson>,
  canceling: List<List<Int>>,  // the counts by size for today, and then after each lesson
  outlook: Outlook,
}

pub table Outlook | message: Str {
  all_saved       | "Nothing is left to save."
  more_would_help | "More lessons would help."
  none_would_help | "No further lesson would help."
}

pub fn plan(company: Company, up_to: AbsenceSize, limits: Limits) -> Plan {
  proved require is_complete(company)

  var taught = company, chosen = List<Lesson>(), canceling = List<List<Int>>()
  while chosen.size < limits.in_all {
    advice = advise(taught, pupils_with_room(chosen, limits), up_to)
    best = advice.lessons.first() else break
    canceling.push(advice.canceling)
    taught.teach(best.pupil, best.role)
    chosen.push(best)
  }

  // The outlook is for the whole company, including the pupils who have no room left.
  last = advise(taught, taught.performers.all(), up_to)
  canceling.push(last.canceling)
  outlook: Outlook = if not last.is_ever_canceled() {
    :all_saved
  } else if last.lessons.is_empty() {
    :none_would_help
  } else {
    :more_would_help
  }

  Plan { lessons: chosen, canceling, outlook }
}

// Returns the pupils who may have another lesson after these.
fn pupils_with_room(chosen: [Lesson], limits: Limits) -> Performers {
  var pupils: Performers = 0
  for pupil in 0..masks.capacity {
    count = chosen.count(lesson => lesson.pupil == pupil)
    if limits.per_pupil is not some(most) or count < most {
      pupils |= masks.only(masks.Index(pupil))
    }
  }

  pupils
}

pub fn Plan.describe(self, company: Company) -> Text {
  var heading: List<Text> = ["Lesson", "Role", "Pupil", "Scenes"]
  for size in 1..=@canceling[0].size { heading.push("{size} out") }
  var rows: List<List<Text>> = [heading]
  for number, counts in @canceling {
    label: List<Text> = if number == 0 {
      ["Today", "", "", ""]
    } else {
      ["{number}"] + @lessons[number - 1].cells(company)
    }

    rows.push(label + counts.map(count => count.with_commas()))
  }

  """
    The sets of absences that would still cancel the show:
    {unicode.format_table(rows, [:left, :left, :left, :right, :right, :right, :right, :right])}
    {@outlook.message}

    """
}
