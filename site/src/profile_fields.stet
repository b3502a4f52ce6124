// The fields that describe a school, for adding one and for editing one.
import editing { Draft }
import ../../share/grades { Grade }
import ../../src/school { Profile }
import ./layout { Field }

pub view ProfileFields(edit profile: Draft<Profile>) {
  <Field label="Name" value={edit @profile.name} required autocomplete="off"/>
  <Field label="Neighborhood" value={edit @profile.neighborhood}/>
  <div class="pair">
    <GradeField label="First grade taught" grade={edit @profile.lowest}/>
    <GradeField label="Last grade taught" grade={edit @profile.highest}/>
  </div>
}

view GradeField(label: Str, edit grade: Draft<Grade>) {
  <label>
    {label}
    <select value={edit @grade}>
      for choice in Grade.all { <option value={choice.name}>{choice.label}</option> }
    </select>
  </label>
}
