// Why a case's Request can be asked in place of the records that it was made from.
part of register

proof fn request_agrees(register: Register, case: Case, request: Request, hearing: Hearing) {
  require is_request_of(register, case, request) and register.parcels.has(case.parcel)
  claim neighbors_have_notice(register, case, hearing)
    == every owner in request.owners { hearings.is_told(request, owner, hearing) }

  claim if request.owed(hearing) returns owed {
    owed.is_empty() == neighbors_have_notice(register, case, hearing)
  }
}
