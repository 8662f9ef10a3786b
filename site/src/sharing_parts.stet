// Says who can see an entry, and lets her change that.
import calls { Seen }
import icons { Icon }
import ../../src/check_in { OwnEntry }
import ../../src/sharing { CurrentCoach, Sharing }

// `is_brief` is for where there's no room for her coach's name.
pub view SeenBy(entry: OwnEntry, coach: CurrentCoach?, is_brief: Bool = false, ...span) {
  live reader = if entry.is_shared { coach } else { none }

  <span class="who" class.shared={@reader is not none} ...>
    if @reader is some(reader) {
      <Icon name={icons.eye}/>
      <span class="names-coach">
        if is_brief { "Shared" } else { "Shared with {reader.name}" }
      </span>
    } else {
      <Icon name={icons.lock}/>"Only you"
    }
  </span>
}

// Shares one entry, or makes it private. `subject` tells it from the others, for a screen reader.
pub view SharingToggle(
  entry: OwnEntry,
  coach: CurrentCoach?,
  subject: Str,
  has_open_note: Bool = false,
) {
  reader = coach else return

  if entry.is_shared {
    <button
      class="small"
      aria-label="Make private: {subject}"
      on.click={await Server.sharing.make_private(entry.task_number, entry.day)}
    >
      "Make private"
    </button>
  } else {
    <ShareButton
      coach={reader}
      entries={[entry]}
      has_open_note={has_open_note}
      class="small share-one"
      aria-label="Share: {subject}"
    >
      <span class="names-coach">"Share with {reader.name}"</span>
    </ShareButton>
  }
}

// An open note hides its saved words, which are the ones that would be shared.
pub view ShareButton(
  coach: CurrentCoach,
  entries: List<OwnEntry>,
  has_open_note: Bool,
  children: view(),
  ...button,
) {
  fn share() {
    if has_open_note { fail calls.invalid("Save or cancel your note first.") }

    // allow(unchecked-edit): These keep changing as she marks them. The server checks what was shown.
    await Server.sharing.share(Seen.of(Sharing { coach, entries }))
  }

  <button on.click={await share()} ...>children()</button>
}
