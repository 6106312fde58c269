// What the output calls each host and validator.
import ./messages { HostId }
import ./votes { Validator }

pub type Names = numbers | given(hosts: List<Text>, validators: List<Text>)

pub fn Names.host(self, host: HostId) -> Text {
  match self {
    :numbers => "{host}"
    :given(hosts, _) => hosts[host]
  }
}

pub fn Names.validator(self, validator: Validator) -> Text {
  match self {
    :numbers => "{validator}"
    :given(_, validators) => validators[validator]
  }
}
