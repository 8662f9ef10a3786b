// Says who can see an entry, and lets her change that.
import calls { Seen }
import icons { Icon }
import ../../src/check_in { OwnEntry }
import ../../src/sharing { CurrentCoach, Sharing }

// `subject` tells this entry's button from the others, for a screen reader.
pub view SharingControl(entry: OwnEntry, coach: CurrentCoach?, subject: Str, has_open_note: Bool) {
  <span class="sharing">
    if entry.is_shared and coach is some(reader) {
      <span class="who shared">
        <Icon name={icons.eye}/><span class="names-coach">"Shared with {reader.name}"</span>
      </span>
      <button
        class="small"
        aria-label="Make private: {subject}"
        on.click={await Server.sharing.make_private(entry.task_number, entry.day)}
      >
        "Make private"
      </button>
    } else {
      <span class="who"><Icon name={icons.lock}/>"Only you"</span>
      if coach is some(reader) {
        <ShareButton
          coach={reader}
          entries={[entry]}
          has_open_note={has_open_note}
          class="small"
          aria-label="Share: {subject}"
        >
          <span class="names-coach">"Share with {reader.name}"</span>
        </ShareButton>
      }
    }
  </span>
}

// For where there's no room for her coach's name.
pub view BriefSharing(entry: OwnEntry) {
  if entry.is_shared {
    <span class="brief shared"><Icon name={icons.eye}/>"Shared"</span>
  } else {
    <span class="brief"><Icon name={icons.lock}/>"Only you"</span>
  }
}

// An open note hides its saved words, which are the ones that would be shared.
pub view ShareButton(
  coach: CurrentCoach,
  entries: List<OwnEntry>,
  has_open_note: Bool,
  children: view(),
  ...button,
) {
  fn share() {
    if has_open_note { fail calls.invalid("Save or cancel your note first.") }

    // allow(unchecked-edit): These keep changing as she marks them. The server checks what was shown.
    await Server.sharing.share(Seen.of(Sharing { coach, entries }))
  }

  <button on.click={await share()} ...>children()</button>
}
