import icons { Icon }
import ./desk { Opened }
import ./summary { Summary }
import ./todo { TodoList }
import ./welcome { Welcome }

view Page() {
  <div class="page" on.paste={if not event.text.is_blank() { desk.open("Pasted log", event.text) }}>
    <Masthead/>
    <main>
      if not desk.refusal.is_empty() { <p class="alert warning" role="alert">{desk.refusal}</p> }
      if desk.opened is some(opened) { <Decoded opened={opened}/> } else { <Welcome/> }
    </main>
  </div>
}

view Masthead() {
  <header class="masthead">
    <span class="name"><span aria-hidden="true">"(!)"</span> " Typesetting Log Decoder"</span>
    if desk.opened is not none {
      <button class="ghost" on.click={desk.close()}>
        <Icon name={icons.clipboard_paste}/>"New log"
      </button>
    }
  </header>
}

view Decoded(opened: Opened) {
  <Summary name={opened.name} report={opened.report}/>
  <TodoList items={desk.items}/>
}
