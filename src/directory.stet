// The routes for the directory, which anyone may read.
import error
import json { Json }
import server/http { Anyone, Created, Reply, Request, Response, Staff }
import server/verbs { Verbs }
import ./paging { Paging }
import ./state { Code, database, District, Name }

pub fn add_routes(edit router: http.Router<Text>) {
  router.write("POST /districts", add_district)
  router.read("GET /districts", list_districts)
}

data NewDistrict is Json { id: Code, name: Name, region: Code }
data DistrictView is Json { id: Text, name: Text, region: Text }

fn add_district(editor: Staff<Text>, request: Request, new: NewDistrict) -> Response {
  database.write(request, editor, (state, _) => {
    if state.districts.has(new.id) { fail error.conflict("that id is in use", code: "taken") }
    state.districts.insert(new.id, District { name: new.name, region: new.region })
    Created(DistrictView { id: new.id, name: new.name, region: new.region }).respond()
  })
}

data DistrictPage is Json { districts: List<DistrictView>, next: Text? }

fn list_districts(_: Anyone, request: Request, paging: Paging) -> DistrictPage {
  database.read(request, state => {
    page = state.districts.all().page(paging.cursor, paging.limit, (id, district) => {
      DistrictView { id, name: district.name, region: district.region }
    })

    DistrictPage { districts: page.items, next: page.next }
  })
}
