// One signal that the system doesn't have would keep all the others from being caught.
test "a Mac is only asked for the signals that it has" {
  expect Set.of(signals(:macos))
    == Set.of([:int, :term, :hup, :quit, :tstp, :usr1, :usr2, :alrm, :vtalrm, :prof, :xcpu, :io])
}
