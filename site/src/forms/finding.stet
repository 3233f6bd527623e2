// Recording what was found at a station that nobody had looked at.
import ../rules/catalog { Station }
import ../rules/ids { MachineId }
import ../rules/register { Machine }
import ../rules/workshop { Operation }
import ../store
import ./forms
import ./inputs { Choice }
import ./work { WorkForm }

pub view FindingButton(machine: Machine, station: Station, label: Str) {
  <button
    class="small"
    aria-label="Record {station.label} of {machine.name}"
    on.click={forms.show(:finding(machine.id, station))}
  >
    {label}
  </button>
}

pub view FindingForm(machine: MachineId, station: Station) {
  var operation: Operation? = none

  <WorkForm
    title="What's at the {station.label.lower_ascii()} station?"
    submit="Record finding"
    done="Finding recorded"
    operation={@operation}
  >
    <fieldset>
      <legend>"Found there"</legend>
      for it in store.types if it.station == station {
        <Choice
          chosen={edit @operation}
          option={Operation.found(it.id, machine)}
          label="{it.code} {it.name}"
        />
      }
      <Choice
        chosen={edit @operation}
        option={Operation.found_empty(station, machine)}
        label="Empty"
      />
    </fieldset>
  </WorkForm>
}
