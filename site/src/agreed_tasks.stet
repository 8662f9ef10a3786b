// An employee's tasks and their agreed support, as her supervisor sees them.
import ../../src/agreed { AgreedTask }
import ./support_parts { Reviewed, SupportLevel, WhatHelps }

pub view AgreedTasks(tasks: List<AgreedTask>) {
  if tasks.is_empty() { <p class="muted">"No tasks are listed yet."</p> }
  <ul class="list agreed">
    for agreed in tasks {
      <li>
        <div class="task-line">
          <div><h3>{agreed.name}</h3><WhatHelps helps={agreed.helps}/></div>
          <div class="level">
            <div class="level-line">
              <SupportLevel support={agreed.support}/>
              <Reviewed day={agreed.reviewed_on}/>
            </div>
            <p class="small-print">{agreed.support.meaning}</p>
          </div>
        </div>
      </li>
    }
  </ul>
}
