part of notices

// Each piece of work is paired off with a line of the letter, until none is left.
proof fn covered_work_is_no_longer(told: [Work], due: [Work]) {
  require every work: Work { due.count_of(work) <= told.count_of(work) }
  claim due.size <= told.size
  decreases due.size

  if due.last() is some(last) and told.find(last) is some(at) {
    covered_work_is_no_longer(told[..at] + told[at + 1..], due[..due.size - 1])
  }
}
