// Staff set up projects.
import json { Json }
import server/db { Tx }
import server/http { Created, Staff }
import server/row
import server/verbs { Verbs }
import ./access
import ./names { Name }
import ./wire { Added }

pub fn add_routes(edit router: http.Router<Text>) { router.change("POST /projects", add_project) }

data NewProject is Json { name: Name }

fn add_project(staff: Staff<Text>, edit tx: Tx, new: NewProject) -> Created<Added> {
  Created(
    row.required(
      tx.execute_one<Added>(
        "insert into {access.projects_for_staff(staff)} (name) values ({new.name}) returning id"
      )
    )
  )
}
