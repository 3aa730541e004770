// Who has signed in on a connection, and the optional features that were agreed.
import ./names { Registrar }
import ./reply { Fields }
import ./stages { Action }

pub type Feature = restore | lock | notices | fees

pub data Session { registrar: Registrar, features: List<Feature> }

// Agrees to the features that are both asked for and offered. Any other word is left out and not
// refused, so that one client can sign in to registries with different policies.
pub fn negotiate(registrar: Registrar, asked_for: [Text], offered: [Feature]) -> Session {
  claim every feature: Feature {
    result.features.has(feature) == (offered.has(feature) and asked_for.has(feature.name))
  }

  features = Feature.all.filter(feature => offered.has(feature) and asked_for.has(feature.name))
  Session { registrar, features }
}

pub fn Session.describe(self) -> Fields { ["registrar {@registrar}", features_field(@features)] }

pub fn features_field(features: [Feature]) -> Text {
  reply.list_field("features", features.map(feature => Text(feature.name)))
}

// Whether the features let this session try the action on a name. A lock outlasts a policy that
// stops offering the feature, and no session could then agree to it, so lifting that one needs
// none.
pub fn Session.may_try(self, action: Action, is_locked: Bool, offered: [Feature]) -> Bool {
  @has_feature_for(action) or (action is :unlock and is_locked and not offered.has(:lock))
}

fn Session.has_feature_for(self, action: Action) -> Bool {
  // Only RESTORE, LOCK and UNLOCK need a feature, and no other feature will do.
  claim result
    == ((action is not :restore or @features.has(:restore))
      and (action is not :lock | :unlock or @features.has(:lock)))

  match action {
    :restore => @features.has(:restore)
    :lock | :unlock => @features.has(:lock)
    :renew | :update | :code | :delete | :transfer | :approve | :reject | :cancel => true
  }
}
