// One election, as it's stored.
import ./constitution { Constitution }

pub data Election { constitution: Constitution }
