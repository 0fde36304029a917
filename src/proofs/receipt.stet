part of receipt

// A respelling changes a line exactly when that line has the old spelling.
pub proof fn mentions_are_changes(
  topic: Topic,
  respelling: Respelling,
  was: Register,
  now: Register,
) {
  require respelling.from != respelling.to, now.is_respelled(was, respelling)
  require topic.lists_mentions(respelling.from, was)

  claim topic.lists_changes(was, now)

  prove every number: EntryNumber {
    if was.standing(number) is some(entry) and now.standing(number) is some(respelled) {
      (respelled != entry) == entry.names(respelling.from)
    }
  }
}
