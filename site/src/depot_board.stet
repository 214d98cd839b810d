// Where every van stands, for clerks and supervisors.
import icons { Icon }
import ../../src/account { Me }
import ../../src/board { Bay }
import ./van_forms { NewVan, VanEditor }

pub view DepotBoard(me: Me, bays: List<Bay>) {
  live may_edit = me.duties.has(:supervise)
  var is_adding = false
  var edited_id = ""

  <title>"The depot"</title>
  <header>
    <h1>"The depot"</h1>
    if @may_edit {
      <button on.click={@is_adding = true}><Icon name={icons.plus}/>"Add a van"</button>
    }
  </header>
  if bays.is_empty() { <p class="empty">"There are no vans yet."</p> }
  <ul class="bays">
    for bay in bays {
      <li class="card">
        <h3>{bay.van.name}</h3>
        <span class="plate">{bay.van.plate}</span>
        if not bay.van.is_in_service { <span class="badge">"Out of service"</span> }
        if @may_edit {
          <button
            class="ghost icon"
            aria-label="Edit {bay.van.name}"
            on.click={@edited_id = bay.van_id}
          >
            <Icon name={icons.pencil}/>
          </button>
        }
      </li>
    }
  </ul>
  if @is_adding { <NewVan on.close={@is_adding = false}/> }
  if bays.first_where(it => it.van_id == @edited_id) is some(bay) {
    <VanEditor id={bay.van_id} van={bay.van} on.close={@edited_id = ""}/>
  }
}
