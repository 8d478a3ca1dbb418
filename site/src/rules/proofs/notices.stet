part of notices

// Each piece of work is paired off with a line of the letter, until none is left.
proof fn covered_work_is_no_longer(told: [Work], due: [Work]) {
  require every work: Work { due.count_of(work) <= told.count_of(work) }
  claim due.size <= told.size
  decreases due.size

  if due.last() is some(last) {
    count_of_positive(due, last)
    count_of_positive(told, last)
    if told.find(last) is some(at) {
      (other_lines, other_work) = (told[..at] + told[at + 1..], due[..due.size - 1])
      prove told == told[..at + 1] + told[at + 1..]
      prove every work: Work { other_work.count_of(work) <= other_lines.count_of(work) } by {
        count_of_last(due, work)
        count_of_last(told[..at + 1], work)
        count_of_concat(told[..at + 1], told[at + 1..], work)
        count_of_concat(told[..at], told[at + 1..], work)
      }

      covered_work_is_no_longer(other_lines, other_work)
    }
  }
}
