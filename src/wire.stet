// What the routes' requests and replies have in common.
import json { Json }
import sql { Row }

pub data Added is Json, Row { id: Int }
