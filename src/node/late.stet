// What a node does with a late packet: one that a peer sent before a crash that's known here.
part of node

// What a peer said before it crashed may no longer be true, as when it confirmed a result. But the
// results that it sent are still right.
fn Node.receive_late(edit self, packet: Packet) {
  claim only_settled_work_ends(old self, self) and heard_from_nobody(old self, self)

  match packet.message {
    :grant(_, known) => for news in known { @receive_late_result(packet, news) }
    :results(outcomes, returned) => {
      for news in outcomes.value {
        invariant only_settled_work_ends(old self, self)

        @receive_late_result(packet, news)
      }

      @acknowledge(packet.from, outcomes.value, returned)
    }
    :steal | :release(_) | :confirm(_) | :heartbeat(_) => {}
  }
}

// Records one of a late packet's results, and does for it what `welcome_back` would have done, had
// it come sooner. What the sender has been entrusted with in its new life is left alone.
fn Node.receive_late_result(edit self, packet: Packet, news: Outcome) {
  claim @board.results.settles(news.path)
  claim only_settled_work_ends(old self, self) and heard_from_nobody(old self, self)

  if @board.results.is_settled(news.path) { return }
  is_borrowed = @borrowed.all.any(loan => loan.path.value == news.path)
  @receive_result(packet.from, packet.life, news)
  if not news.is_orphan() {
    // A borrowed task's result goes to its living parent.
    if not is_borrowed { @advertise_if_parentless(news.path) }
  } else if packet.message is :grant(_, _) {
    // The granted task would have been started and then abandoned, which advertises its parts.
    @owe_everyone(news.path)
  } else {
    @peers[packet.from].owe(news.path)  // The sender has forgotten it.
  }
}
