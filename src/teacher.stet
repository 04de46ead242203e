// What the teacher of a class can do.
part of room

fn Room.is_class(self) -> Bool { @settings.teacher_key is not none }

fn Room.teach(edit self, edit tx: Tx, client: ClientId, key: Str) {
  if @seat_of(client) is not none { fail Refusal.already_seated }
  if not (@settings.teacher_key is some(right) and sha256.constant_time_eq(right, key)) {
    return @dismiss(edit tx, client, "That isn't the teacher's key.")
  }

  @teacher = client
  @tell(edit tx, client, "You are the teacher.")
}

fn Room.check_teacher(self, client: ClientId) {
  if @teacher != client { fail Refusal.not_teacher }
}
