import icons { Icon }
import uploads
import widgets/toasts
import ./chapters { Chapters }
import ./checklist
import ./desk
import ./logs { Opened }
import ./reader { Reader }
import ./run_map { RunMap }
import ./summary { Summary }
import ./todo { TodoList }
import ./welcome { Welcome }

view Page() {
  <div on.paste={desk.paste(event.text)}>
    <uploads.DropZone class="page" on.files={desk.open_file(value)}>
      <Masthead/>
      <main>
        if desk.refusal is some(reason) { <p class="alert warning" role="alert">{reason}</p> }
        if desk.opened is some(opened) { <Decoded opened={opened}/> } else { <Welcome/> }
      </main>
    </uploads.DropZone>
    <toasts.ToastList/>
  </div>
}

action copy_list() {
  skip if running

  opened = desk.opened else return
  if await Clipboard.write(checklist.write(opened.report)) {
    toasts.show("The whole list is copied.", kind: :success)
  } else {
    toasts.show("This browser wouldn't copy the list.", kind: :error)
  }
}

view Masthead() {
  <header class="masthead">
    <span class="name"><span aria-hidden="true">"(!)"</span> " Typesetting Log Decoder"</span>
    if desk.opened is some(opened) {
      <button class="ghost" on.click={copy_list()}>
        <Icon name={icons.list_checks}/>"Copy list"
      </button>
      <button
        class="ghost"
        on.click={desk.show_entry(if opened.latex is none { :bibliography } else { :latex }, 0)}
      >
        <Icon name={icons.scroll_text}/>"Read the log"
      </button>
      <uploads.FileButton class="ghost" accept=".log,.blg,.txt" on.files={desk.open_file(value)}>
        <Icon name={icons.folder_open}/>"Open a file"
      </uploads.FileButton>
      <button class="ghost" on.click={desk.close()}>
        <Icon name={icons.clipboard_paste}/>"New log"
      </button>
    }
  </header>
}

view Decoded(opened: Opened) {
  <Summary opened={opened}/>
  <RunMap report={opened.report}/>
  <div class="workspace">
    <section>
      <div id="list-heading">
        <h2>
          if desk.chosen_part is some(name) { {name} } else { "In order of urgency" }
        </h2>
        if desk.chosen_part is not none {
          <button class="link" on.click={desk.choose_part(none)}>"Show all files"</button>
        }
      </div>
      if desk.items.is_empty() { <p class="empty">"The log has no complaints here."</p> }
      <TodoList items={desk.items}/>
    </section>
    <Chapters/>
  </div>
  if desk.shown_entry is some((source, entry)) {
    <Reader opened={opened} source={source} entry={entry}/>
  }
}
