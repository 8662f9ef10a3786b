// How a level of support is drawn, in the same way for everyone.
import locale
import time { Date }
import ../../share/support { Support }

// Four bars that get shorter, with the agreed level's filled in, and then its name.
pub view SupportLevel(support: Support) {
  <span class="support-level">
    <span class="bars" aria-hidden="true">
      for level in Support.all key level { <span class.agreed={level == support}></span> }
    </span>
    {support.title}
  </span>
}

pub view Reviewed(day: Date?) {
  if day is some(reviewed) {
    <p class="small-print reviewed">"Reviewed {locale.date(reviewed, :long)}"</p>
  }
}

pub view SupportOptions(legend: Str, levels: List<Support>) {
  <fieldset name="support" class="options">
    <legend>{legend}</legend>
    for level in levels key level {
      <label>
        <input type="radio" name="support" value={level.name} required/>
        <span>{level.title} <small>{level.meaning}</small></span>
      </label>
    }
  </fieldset>
}

pub view WhatHelps(helps: Str) {
  if not helps.is_blank() {
    <p class="helps"><span class="muted">"What helps: "</span> {helps}</p>
  }
}
