// How the tests read a job's advice. Each list has an item for each red box.
import ./advice { advise }
import ./answers { Answers }

pub fn titles(answers: Answers) -> List<Text> { advise(answers).map(it => it.title) }

pub fn reasons(answers: Answers) -> List<Text> { advise(answers).map(it => it.reason) }

pub fn what_would_work(answers: Answers) -> List<Text> {
  advise(answers).map(it => it.what_would_work)
}

pub fn buttons(answers: Answers) -> List<List<Text>> {
  advise(answers).map(it => it.fixes.map(fix => fix.label))
}
