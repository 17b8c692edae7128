// The page's title, and the choice of practice.
import icons { Icon }
import uploads
import ./files
import ./help { HelpButton }
import ./practices
import ./sample_night
import ./samples { Sample }

pub view Masthead() {
  <header class="masthead" id="top">
    <div class="rope" aria-hidden="true"><div class="sally"></div></div>
    <hgroup>
      <h1>"Where the Ringing Stumbles"</h1>
      <p>"Every strike, measured against the band’s own drifting beat."</p>
    </hgroup>
    <Practices/>
    <div class="tools">
      <uploads.FileButton accept=".csv,.tsv,.txt" on.files={files.open(value)}>
        <Icon name={icons.folder_open}/>"Open a file"
      </uploads.FileButton>
      <button
        aria-label="Download"
        data-tip="Download these strike times"
        on.click={files.download()}
      >
        <Icon name={icons.download}/>
      </button>
      <HelpButton/>
    </div>
  </header>
}

view Practices() {
  <div class="practices" role="group" aria-label="Practice">
    for sample in Sample.all {
      <button
        aria-pressed={practices.opened.source == :sample(sample)}
        on.click={practices.open_sample(sample)}
      >
        {sample.title}
      </button>
    }
    <button
      aria-pressed={practices.opened.source == :sample_night}
      on.click={practices.open_sample_night()}
    >
      {sample_night.title}
    </button>
    if practices.own_file is some(file) {
      <button aria-pressed={practices.opened.source == :files} on.click={practices.open_file(file)}>
        "Your file"
      </button>
    }
  </div>
}
