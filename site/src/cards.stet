// A list of designs, as the gallery and the recent drafts both show it.
import icons { Icon }
import widgets/toasts
import ./artwork { view_box }
import ./card_download
import ./lettering { Lettering }
import ./saved { PackedInk, Saved, damage_notice, unpack }
import ./studio

pub view Shelf(
  title: Str,
  note: Str?,
  unreadable: Int,
  warning: Str? = none,
  children: view(),
  ...section,
) {
  <section aria-label={title} ...>
    <h2>{title}</h2>
    if note is some(text) { <p class="note">{text}</p> }
    if warning is some(text) { <p class="alert warning" role="status">{text}</p> }
    if unreadable > 0 {
      <p class="alert warning unreadable" role="status">
        "{unreadable.with_noun("design", "designs")} couldn't be read. "
        "{if unreadable == 1 { "It's" } else { "They're" }} still stored in this browser."
      </p>
    }
    <ul tabindex="-1">children()</ul>
  </section>
}

// `name` is what the buttons call the design, for a screen reader.
pub view Card(record: Saved, finished: PackedInk, name: Str, on.delete) {
  var is_turned = false
  live strokes = unpack(finished)

  <li>
    <button
      class="plain picture"
      aria-label="Turn {name} around"
      aria-pressed={@is_turned}
      on.click={@is_turned = not @is_turned}
    >
      <svg viewBox={view_box(@strokes)} aria-hidden="true">
        <Lettering strokes={@strokes} nib={record.nib}/>
      </svg>
    </button>
    <div>
      <h3>{record.title()}</h3>
      <button class="ghost small" aria-label="Open {name}" on.click={open(record)}>"Open"</button>
      <button
        class="ghost small"
        aria-label="Download {name}"
        on.click={card_download.start(record)}
      >
        "Download"
      </button>
      <button class="ghost icon small" aria-label="Delete {name}" on.click={on.delete()}>
        <Icon name={icons.trash_2}/>
      </button>
    </div>
  </li>
}

fn open(record: Saved) {
  studio.open(record.artwork() else return toasts.show(damage_notice, kind: :error))
  Window.scroll_to("top")
}
