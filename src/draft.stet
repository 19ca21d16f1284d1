// Reads a whole draft.
import ./catalog { Catalog }
import ./marks
import ./problems { Problem }
import ./tokens { tokenize }

// The problems are in the order of their places.
pub data Draft { catalog: Catalog, problems: List<Problem> }

pub fn read(text: Str) -> Draft {
  all = tokenize(text)
  var catalog = Catalog.new(), problems = List<Problem>(), at: Size = 0
  while at < all.size {
    place = all[at].place
    if all[at].kind == :unclosed {
      problems.push(Problem { place, trouble: :bad_mark(:unclosed) })
    }

    if marks.opens_mark(all, at) {
      mark = marks.read_mark(all, at) catch bad {
        problems.push(Problem { place, trouble: :bad_mark(bad.flaw) })
        at = bad.after
        continue
      }

      problems.append(catalog.learn(mark))
      at = mark.after
    } else {
      at += 1
    }
  }

  Draft { catalog, problems }
}
